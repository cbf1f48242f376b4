// What the scripts in test/ share.

import sampled { Answer }

pub fn check(answer: Answer, expected: Str) {
  if "{answer}" != expected { panic("expected {expected}, but got {answer}") }
}
