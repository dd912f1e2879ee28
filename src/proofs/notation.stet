// Lemmas about the list of requests.

part of notation

proof fn requests_are_listed() {
  claim requests.size == Style.all.size
  claim every i in 0..Style.all.size { requests[i] == Style.all[i].request.char_list() } by {
    cases i
  }
}

proof fn style_names_are_listed(body: [Char]) {
  claim requests.all(request => request.size > 0)
  claim requests.any(request => request[1..] == body) == any style in Style.all {
    style.request.char_list() == ['に'] + body or style.request.char_list() == ['は'] + body
  }

  requests_are_listed()
}
