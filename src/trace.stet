// One source's recognizer: what each line does to it, and the trace that it has read so far.

import ./excerpt { Excerpt }
import ./fingerprint { Fingerprint }
import ./log_line { Line }
import ./styles { Form, Role, Style }

// What a source is in the middle of, compared with the style of the line that it has just written.
pub type State = idle | in_same_style | in_other_style

pub type Action =
  | start
  | restart  // the open trace will never be finished
  | extend
  | finish
  | skip  // the line belongs to no open trace

// Only a first line starts a trace, so the rest of one that was cut short can't pass for a new one.
pub table next_action(state: State, role: Role) -> Action {
  :idle          | :begin          => :start
  _              | :begin          => :restart
  :in_same_style | :call or :cause => :extend
  :in_same_style | :end            => :finish
  _              | _               => :skip
}

pub type Trace {
  pub readonly style: Style = :cinder,
  pub readonly first_line: Int = 0,  // its number in the log
  pub readonly fingerprint: Fingerprint = Fingerprint(),
  pub readonly excerpt: Excerpt = Excerpt(),
  pub readonly writers: ProofOnly<List<List<u8>>> = proof_only([]),  // the source of each line
}

pub fn Trace.new() -> Trace { Trace {} }

pub fn Trace.state_for(self, style: Style) -> State {
  if style == @style { :in_same_style } else { :in_other_style }
}

// Forgets the trace that was here, to read another.
pub fn Trace.reset(edit self, style: Style, first_line: Int, time: [u8]) {
  @style = style
  @first_line = first_line
  @fingerprint = Fingerprint()
  @excerpt.reset(time)
  @writers = proof_only([])
}

pub fn Trace.add(edit self, line: Line, form: Form, name_hash: u64) {
  claim @writers == old @writers + [line.source]

  @writers = proof_only(@writers + [line.source])
  if form.role == :call {
    is_repeat = @fingerprint.add_call(name_hash)
    @excerpt.add_call(line.text, is_repeat)
  } else {
    @fingerprint.add_heading(form, name_hash)
    @excerpt.add_heading(line.text)
  }
}
