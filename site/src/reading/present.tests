import ./helpers { read }

test "those present are named, or are all the members but some" {
  expect read("Present: Ash and Cole") == [:present(:named([0, 2]))]
  expect read("Present: all except Bo") == [:present(:all_except([1]))]
  expect read("Present: All") == [:present(:all_except([]))]
  expect read("Apologies: Birch (unwell)") == [:apologises(1)]
}
