// What a caller is told when measuring on samples goes wrong.

import ./checks { Problem }

// The caller's function could fail with a Problem of its own, so its failure is kept apart.
pub type SamplingError<E> = refused(Problem) | check_failed(E)

pub SamplingError<E: Shown> is Shown {
  fn text(self) -> Text {
    match self {
      :refused(problem) => "{problem}"
      :check_failed(failure) => "a check failed: {failure}"
    }
  }
}

// A sample on which the tree's own run met a failure, by its position in the caller's list.
pub data BadSample<E> { position: Int, failure: E }

// An extra call that failed, on a sample that stayed.
pub data FailedCall<E> { position: Int, check: Text, failure: E }
