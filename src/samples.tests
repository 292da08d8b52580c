// The values that the generated tests of several subjects draw from.

// These keys overlap themselves and each other.
pub table SampleKey | text: Str {
  plain             | "0123456789abcdef0123456789abcde0"
  zeros             | "00000000000000000000000000000000"
  periodic          | "abababababababababababababababab"
  shifted           | "babababababababababababababababa"
  nines             | "99999999999999999999999999999999"
}

// One name begins another, two differ only in case, and one looks like a key.
pub table SampleWindow | text: Str {
  first                | "w1"
  second               | "w2"
  tenth                | "w10"
  upper                | "W1"
  like_a_key           | "99999999999999999999999999999999"
}

// These are in the order that they have to be read.
pub table SampleName | text: Str {
  hidden             | ".retry/part-3"
  nested             | "part/2027/01/z"
  in_folder          | "part/z"
  first              | "part-1"
  second             | "part-2"
  ninth              | "part-09.txt"
  tenth              | "part-10"
  accented           | "é"
}

// What a pipeline does wrong with one record.
pub type Fault = no_fault | lost | repeated | moved_up
