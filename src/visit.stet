// One visitor's session with an exhibit.
import extra/tui
import ./instances { Instance, Processes, Report }

pub type Visit { pub readonly instance: Instance }
  claim @instance.id.typist == :visitor

pub fn Visit.new(take instance: Instance) -> Visit {
  proved require instance.id.typist == :visitor and instance.is_untouched

  Visit { instance }
}

pub fn Visit.press(edit self, edit processes: Processes, key: tui.Event) {
  @instance.press(edit processes, :visitor, key)
}

pub fn Visit.receive(edit self, edit processes: Processes, report: Report) {
  @instance.receive(edit processes, report)
}

pub fn Visit.fit(edit self, processes: Processes) { @instance.fit(processes) }
