// What came before the stretch of the log that a reassembler reads.

import ./source { Source }
import ./trace { Step }

pub trait Past {
  type Failure

  // Whether the source is known to have no open trace from then.
  spec is_settled(self, name: [u8]) -> Bool

  // This is asked about each line whose source has no open trace in the stretch. It can return
  // false to have the line left out.
  is_idle(edit self, source: Source, step: Step) -> Bool fails Self.Failure
    proved require source.name() == step.source()
    claim every name: List<u8> {
      if (old self).is_settled(name) { @is_settled(name) }
    }
    claim if succeeds {
      if step.starts_trace() { result and @is_settled(source.name()) }
    }
}

// For a reassembler that has read the log from its start.
pub data NoPast {}

pub NoPast is Past {
  spec fn is_settled(self, _name: [u8]) -> Bool { true }
  fn is_idle(edit self, _source: Source, _step: Step) -> Bool { true }
}
