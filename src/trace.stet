// One source's recognizer: what each line does to it, and the trace that it has read so far.

import ./excerpt { Excerpt, Place }
import ./fingerprint { Fingerprint }
import ./log_line
import ./meaning
import ./styles { Form, Role, Style }

// What a source is in the middle of, compared with the style of the line that it has just written.
pub type State = idle | in_same_style | in_other_style | stopped

// What a line does to its source's open trace, if there is one.
pub type Action =
  | nothing    // the line starts a trace, and no other is in its way
  | cut_short  // it starts a trace, so the open one will never be finished
  | extend
  | finish
  | skip       // it belongs to no open trace
  | pass_over  // nor is it inside the window
  | stop       // it's passed over too, and the open trace will never be finished

// Only a first line starts a trace, so the rest of one that was cut short can't pass for a new one.
// A trace that begins inside the window is read to its end, so that no time can change its group.
pub table next_action(state: State, role: Role, is_inside: Bool) -> Action {
  :idle          | :begin          | true  => :nothing
  _              | :begin          | true  => :cut_short
  :idle          | :begin          | false => :pass_over
  _              | :begin          | false => :stop
  :in_same_style | :call or :cause | _     => :extend
  :in_same_style | :end            | _     => :finish
  _              | _               | true  => :skip
  _              | _               | false => :pass_over
}

// What a line says. `line` is its number in the log.
pub type Step {
  pub readonly form: Form,
  pub readonly name_hash: u64,
  pub readonly line: Int,
  pub readonly text: Place,
  pub readonly is_inside: Bool,  // the window
}
  // It's what the plain code finds in the log's own line.
  claim is_step(@form, @name_hash, @line, @text.raw)

pub spec fn is_step(form: Form, name_hash: u64, line: Int, raw: [u8]) -> Bool {
  line > 0 and meaning.form_in(raw) == form and meaning.says(log_line.text_of(raw), form, name_hash)
}

pub inline fn Step.new(
  form: Form,
  name_hash: u64,
  line: Int,
  text: Place,
  is_inside: Bool,
) -> Step {
  proved require is_step(form, name_hash, line, text.raw)

  Step { form, name_hash, line, text, is_inside }
}

pub spec fn Step.source(self) -> [u8] { log_line.source_of(@text.raw) }

pub inline fn Step.starts_trace(self) -> Bool { @form.role == :begin and @is_inside }

// For a line that was numbered from the start of a part of the log.
pub inline fn Step.renumbered(self, lines_before: Int) -> Step {
  proved require lines_before >= 0

  Step { ..self, line: lines_before + @line }
}

pub type Trace {
  pub readonly style: Style = :cinder,

  // The form of the calls that it takes, or none once it's stopped. One field says both, so that
  // the loop over a batch's calls needs just one comparison.
  pub readonly call_form: Form? = none,
  pub readonly first_line: Int = 0,  // its number in the log
  pub readonly fingerprint: Fingerprint = Fingerprint(),
  pub readonly excerpt: Excerpt = Excerpt(),
}
  // The fingerprint is made of the same lines as the example, and of nothing else.
  claim @fingerprint.folded() == meaning.folded(@lines())
  claim if @call_form is some(form) { form.role == :call and form.style == @style }

// Whether it takes no more lines, because its source has since begun a trace outside the window.
pub inline fn Trace.is_stopped(self) -> Bool { @call_form is none }

// The log's lines that are in the trace.
pub spec fn Trace.lines(self) -> [List<u8>] { @excerpt.lines }

pub spec fn Trace.is_from(self, source: [u8]) -> Bool {
  every raw in @lines() { log_line.source_of(raw) == source }
}

pub spec fn Trace.is_closed(self) -> Bool {
  any raw in @lines() { meaning.has_role(raw, :end) }
}

pub spec fn Trace.is_open_for(self, source: [u8]) -> Bool { @is_from(source) and not @is_closed() }

const call_forms: List<Form> = Style.all.map(style => {
  Form.all.first_where(form => form.style == style and form.role == :call)
    else panic("every style has a form of call")
})

pub fn Trace.new() -> Trace {
  claim result.lines().size == 0

  Trace {}
}

pub fn Trace.state_for(self, style: Style) -> State {
  if @is_stopped() { return :stopped }
  if style == @style { :in_same_style } else { :in_other_style }
}

// Forgets the trace that was here, to read the one that `first` begins.
pub fn Trace.reset(edit self, first: Step, time: Place) {
  proved require first.form.role == :begin, time.is_in([first.text.raw])
  claim @lines() == [first.text.raw] and @style == first.form.style and @first_line == first.line
  claim not @is_stopped()

  @style = first.form.style
  @call_form = call_forms[Int(@style)]
  @first_line = first.line
  @fingerprint = Fingerprint()
  @fingerprint.add_heading(first.form, first.name_hash)
  @excerpt.reset(time, first.text)
}

// The lines that follow are another trace's. This one isn't counted yet, since a trace outside the
// window mustn't change why or when it's cut short.
pub fn Trace.stop(edit self) {
  claim @is_stopped() and @lines() == (old self).lines()

  @call_form = none
}

pub fn Trace.add(edit self, step: Step) {
  proved require not @is_stopped()
  claim @lines() == (old self).lines() + [step.text.raw]

  if step.form.role == :call { return @add_call(step.name_hash, step.text) }
  @fingerprint.add_heading(step.form, step.name_hash)
  if step.form.role == :end {
    @excerpt.add_closing_line(step.text)
  } else {
    @excerpt.add_heading(step.text)
  }
}

pub inline fn Trace.add_call(edit self, name_hash: u64, text: Place) {
  proved require not @is_stopped()
  proved require meaning.has_role(text.raw, :call),
    meaning.says(log_line.text_of(text.raw), meaning.form_in(text.raw), name_hash)
  claim @lines() == (old self).lines() + [text.raw]

  // One more line in the trace is one more call in its folded words.
  proof if meaning.form_in(text.raw) is some(form) {
    meaning.line_is_folded(@lines(), text.raw, form, name_hash)
  }

  is_repeat = @fingerprint.add_call(name_hash)
  @excerpt.add_call(text, is_repeat)
}

// Starts to load what the next call will need.
pub inline fn Trace.prefetch(self) {
  @fingerprint.prefetch()
  @excerpt.prefetch()
}

// For a trace whose lines were counted from the start of a part of the log.
pub fn Trace.renumber(edit self, lines_before: Int) { @first_line += lines_before }

pub fn Trace.move_places(edit self, move: fn(Place) -> Place) {
  claim @lines() == (old self).lines()

  @excerpt.move_places(move)
}
