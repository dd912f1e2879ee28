// Checks that running out of memory throws std::runtime_error, as the header says.
#include <cstdlib>
#include <iostream>
#include <new>

#include "furigana.hpp"

// How many more allocations will succeed. If it's negative, they all do.
static long allowance = -1;

static bool may_allocate() { return allowance < 0 || (allowance > 0 && allowance--); }

void *operator new(std::size_t size) {
  if (void *block = may_allocate() ? std::malloc(size) : nullptr) return block;
  throw std::bad_alloc();
}

void operator delete(void *block) noexcept { std::free(block); }
void operator delete(void *block, std::size_t) noexcept { std::free(block); }

int main() {
  allowance = 0;
  try {
    furigana::parse("吾輩《わがはい》は猫である。");
  } catch (const std::runtime_error &) {
    return 0;
  }
  return 1;
}
