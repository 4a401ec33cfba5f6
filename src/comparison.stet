// What `compare` says of the search under each rule, and what the two show about the program.
import ./findings { Request }
import ./search { Grade, Verdict }
import ./setting { Setting }

pub fn finding(request: Request, setting: Setting, verdict: Verdict) -> Text {
  "{setting.heading()}\n" + findings.details(request, setting, verdict)
}

pub table conclusion(hoare: Grade, mesa: Grade) -> Text {
  :safe      | :safe      => "The program is safe under both rules."
  :safe      | :broken    => "The program relies on a signal handing the monitor over at once."
  :broken    | :safe      => "The program relies on the signaler keeping the monitor."
  :broken    | :broken    => "The program is broken under both rules."
  :broken    | :undecided => "The program is broken under hoare, and may be under mesa."
  :undecided | :broken    => "The program is broken under mesa, and may be under hoare."
  _          | _          => "No failure was found, but some schedules weren't tried. {findings.advice}"
}
