import ./samples { at_least_days, buyer }

test "a combination's names become places among the fallbacks" {
  var draft = buyer()
  draft.never_together = [Map.of_pairs([("cap", "lowest"), ("notice", "short")])]
  expect Playbook.new(draft).never_together
    == [[Concession { topic: "cap", at: 1 }, Concession { topic: "notice", at: 0 }]]
}

test "a combination has to name two or more real fallbacks" {
  var draft = buyer()
  draft.never_together = [Map.of_pairs([("cap", "lower"), ("notice", "shorter")])]
  expect Playbook.new(draft) fails PlaybookError.no_fallback("notice", "shorter")
  draft.never_together = [Map.of_pairs([("cap", "lower"), ("notise", "short")])]
  expect Playbook.new(draft) fails PlaybookError.no_rule("notise")
  draft.never_together = [Map.of_pairs([("cap", "lower")])]
  expect Playbook.new(draft) fails PlaybookError.short_combination
}

fn buyer_requiring(protection: Str) -> Draft {
  var draft = buyer()
  draft.rules["notice"].fallbacks[0].requires[protection] = at_least_days(1)
  draft
}

test "a protection has to be another topic with a rule" {
  expect Playbook.new(buyer_requiring("address")) fails PlaybookError.unknown_protection(
    "notice",
    "short",
    "address",
  )
  expect Playbook.new(buyer_requiring("notice")) fails PlaybookError.protects_itself(
    "notice",
    "short",
  )
}

test "a name can't mean two things" {
  var draft = buyer()
  draft.ignored_topics = ["cap"]
  expect Playbook.new(draft) fails PlaybookError.ignores_rule("cap")
  draft.rules["cap"].fallbacks[1].name = "lower"
  expect Playbook.new(draft) fails PlaybookError.repeated_fallback("cap", "lower")
}
