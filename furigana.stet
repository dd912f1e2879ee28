// Reads and writes the notation for ruby and emphasis in Japanese manuscripts.

pub module
