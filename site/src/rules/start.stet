// What New can start from.
import ./invention { Invention }
import ./samples { Sample }

pub type Start = sample(Sample) | copy_of(Invention)

pub fn Start.invention(self, seed: u16) -> Invention {
  claim if self is :copy_of(original) {
    result.machine == original.machine and result.driven_gear() == original.driven_gear()
  }

  // With the link's seed, a copy's Wire would show where the link's plug is.
  claim if self is :copy_of(original) { result.seed != original.seed }

  match self {
    :sample(sample) => Invention(sample.machine(), seed)
    :copy_of(original) => original.hidden_again(seed)
  }
}
