// One source's recognizer: what each line does to it, and the trace that it has read so far.

import ./excerpt { Excerpt, Place }
import ./fingerprint { Fingerprint }
import ./styles { Form, Role, Style }

// What a source is in the middle of, compared with the style of the line that it has just written.
pub type State = idle | in_same_style | in_other_style

pub type Action =
  | start
  | restart  // the open trace will never be finished
  | extend
  | finish
  | skip  // the line belongs to no open trace

// Only a first line starts a trace, so the rest of one that was cut short can't pass for a new one.
pub table next_action(state: State, role: Role) -> Action {
  :idle          | :begin          => :start
  _              | :begin          => :restart
  :in_same_style | :call or :cause => :extend
  :in_same_style | :end            => :finish
  _              | _               => :skip
}

// What a line says. `line` is its number in the log.
pub data Step { form: Form, name_hash: u64, line: Int, text: Place }

pub type Trace {
  pub readonly style: Style = :cinder,
  pub readonly call_form: Form? = none,  // in that style
  pub readonly first_line: Int = 0,      // its number in the log
  pub readonly fingerprint: Fingerprint = Fingerprint(),
  pub readonly excerpt: Excerpt = Excerpt(),
  pub readonly writers: ProofOnly<List<List<u8>>> = proof_only([]),  // the source of each line
}

const call_forms: List<Form?> = Style.all.map(style => {
  Form.all.filter(form => form.style == style and form.role == :call).first().map(form => form)
})

pub fn Trace.new() -> Trace { Trace {} }

pub fn Trace.state_for(self, style: Style) -> State {
  if style == @style { :in_same_style } else { :in_other_style }
}

// Forgets the trace that was here, to read the one that `first` begins.
pub fn Trace.reset(edit self, source: [u8], first: Step, time: Place) {
  claim @writers == [source]

  @writers = proof_only([source])
  @style = first.form.style
  @call_form = call_forms[Int(@style)]
  @first_line = first.line
  @fingerprint = Fingerprint()
  @fingerprint.add_heading(first.form, first.name_hash)
  @excerpt.reset(time, first.text)
}

pub fn Trace.add(edit self, source: [u8], step: Step) {
  claim @writers == old @writers + [source]

  if step.form.role == :call { return @add_call(proof_only(source.list()), step) }
  @writers = proof_only(@writers + [source])
  @fingerprint.add_heading(step.form, step.name_hash)
  if step.form.role == :end {
    @excerpt.add_closing_line(step.text)
  } else {
    @excerpt.add_heading(step.text)
  }
}

pub inline fn Trace.add_call(edit self, source: ProofOnly<List<u8>>, step: Step) {
  claim @writers == old @writers + [source]

  @writers = proof_only(@writers + [source])
  is_repeat = @fingerprint.add_call(step.name_hash)
  @excerpt.add_call(step.text, is_repeat)
}

// Starts to load what the next call will need.
pub inline fn Trace.prefetch(self) {
  @fingerprint.prefetch()
  @excerpt.prefetch()
}

// For a trace whose lines were counted from the start of a part of the log.
pub fn Trace.renumber(edit self, lines_before: Int) { @first_line += lines_before }

pub fn Trace.move_places(edit self, move: fn(Place) -> Place) { @excerpt.move_places(move) }
