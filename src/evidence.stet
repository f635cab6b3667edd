// What the calculator printed for a case, in a form that an edited description can be tried on.
import ./reply { Line }

// What was printed after some keys, including what was rubbed out.
pub data Page { keys: Text, lines: List<Line> }

// Its first page follows a step's keys, and each of the others a standing answer.
pub data Reply { pages: List<Page> = [] }

// The replies that a finished case relied on.
pub data Evidence {
  // Its calculator's opening, and then the replies to `start`. They may date from an earlier case.
  start: List<Reply> = [],
  clear: List<Reply> = [],
  case: List<Reply> = [],
  // The replies to the case's steps on tries that ended in a hang or a crash.
  earlier_tries: List<Reply> = [],
}

pub type Phase = start | clear | case

pub type Recorder { pub readonly evidence: Evidence = Evidence {}, phase: Phase = :start }

pub fn Recorder.new() -> Recorder { Recorder {} }

pub fn Recorder.begin_case(edit self) {
  @evidence.case.clear()
  @evidence.earlier_tries.clear()
}

// The replies that follow take the place of that phase's earlier ones.
pub fn Recorder.begin_phase(edit self, phase: Phase) {
  @phase = phase
  earlier = replace(edit @replies(), [])
  if phase is :case { @evidence.earlier_tries.append(earlier) }
}

pub fn Recorder.begin_reply(edit self) { @replies().push(Reply {}) }

pub fn Recorder.add_page(edit self, take page: Page) {
  edit reply = @replies().last() else panic("a page is part of a reply")
  reply.pages.push(page)
}

fn Recorder.replies(self) -> edit List<Reply> {
  match @phase {
    :start => @evidence.start
    :clear => @evidence.clear
    :case => @evidence.case
  }
}
