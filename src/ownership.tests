import ./dump { parse_dump }

fn refusals(text: Str) -> List<Refusal> {
  Ownership(parse_dump(text)).ignored.map(link => link.refusal)
}

test "each link that's ignored has its reason" {
  expect refusals("a #a owns=x,a,b,b,c\nb #b owns=a\nc #c hidden owns=a")
    == [:missing, :circular, :already_owned, :hidden_target, :circular, :hidden_owner]
}

test "an element can own a former ancestor once it has been moved out" {
  expect refusals("a owns=c\nb #b\n c #c owns=b").is_empty()
}
