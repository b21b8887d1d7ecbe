import ./testing/inputs { parse_both }

const priced: Str = "fences wmb = 3, mb = 10  marks acquire = 5, release"

const branching: Str = `
  shared x
  thread t { fence mb  fence mb  r = swap.acquire x 1  if r == 0 { } else { write x 2  fence wmb } }
  forbid r == 1
  `

// The cheapest placement of those that take only the options that are wanted.
fn cheapest_with(is_wanted: fn(Instruction, Text?) -> Bool) -> Text? {
  (litmus, model) = parse_both(branching, priced)
  menu = Menu.new(litmus, model)
  family = menu.options.map(option => is_wanted(menu.sites[option.site], option.barrier))
  menu.test_for(try menu.cheapest_in(family)).source().words().list().join(" ")
}

test "a test's cost counts each barrier as written, and a swap's mark once" {
  (litmus, model) = parse_both(branching, priced)
  expect cost_of(litmus, model) == 28
}

test "the cheapest placement of all has no barriers" {
  expect cheapest_with((_, _) => true)
    == `shared x thread t { r = swap x 1 if r == 0 { } else { write x 2 } } forbid r == 1`
}

test "each access can have a mark, and each place can have every fence, in the model's order" {
  both = "fence wmb fence mb"
  expect cheapest_with((_, barrier) => barrier is not none)
    == "shared x thread t \{ {both} r = swap.release x 1 {both} if r == 0 \{ {both} } "
      + "else \{ {both} write.release x 2 {both} } {both} } forbid r == 1"
}

test "a family that leaves a site no option has no placement" {
  expect cheapest_with((site, _) => site.action is :fence) is none
}
