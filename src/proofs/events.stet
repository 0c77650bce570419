// How the events follow the findings.
part of model

// What's true of any part of a line that's been heard, if `before` is what came before the line.
pub spec fn is_one_speakers(heard: Heard, is_controller: Bool, before: Exchange) -> Bool {
  opaque

  after = heard.memory.exchange
  after.has_finding == (before.has_finding or heard.findings.size > 0)
    and (heard.given.is_empty() or (is_controller and heard.findings.size > 0))
    and if is_controller and heard.findings.last() is some(last) {
      last == :instruction(after.instructed)
        and every each in heard.findings { each is :instruction(_) }
    } else {
      after.instructed == before.instructed
        and every each in heard.findings { is_readback_of(each, before.instructed) }
    }
}

pub spec fn is_readback_of(finding: Finding, instructed: Channel?) -> Bool {
  finding is :readback(channel, verdict)
    and (verdict is :matched) == (channel is not none and channel == instructed)
    and (verdict is :unchecked) == (channel is none or instructed is none)
}

pub proof fn keeps_speaker(heard: Heard, number: Number, is_controller: Bool, before: Exchange) {
  require is_one_speakers(heard, is_controller, before)
  claim is_one_speakers(hear(heard, number, is_controller), is_controller, before)
}
