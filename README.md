# furigana

Reads and writes the notation for ruby and emphasis in Japanese manuscripts, for a typesetter in C++.
