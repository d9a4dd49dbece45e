import ./plans { first_plan }
import ./some_plans { drawn_plan }

test "links that have been shared go on meaning the same plans" {
  expect plan_in("plan=umbrella-wild-arch-wild-hourglass-75") == first_plan
  expect plan_in("plan=own.0.20.40.60.300-wild-100")
    == Plan { row: [:own([0, 20, 40, 60, 300]), :wild], mark: 100 }
}

test "a link gives its plan back, and is refused wherever it's cut short" (seed: u16) {
  plan = drawn_plan(seed)
  fragment = fragment_of(plan)
  expect plan_in(fragment) == plan
  for end in 1..fragment.size {
    expect is_for_plan(fragment[..end]) and plan_in(fragment[..end]) is none
  }
}

test "a link that holds no allowed plan is refused" {
  plan = each<Text>(
    "75",
    "arch-75",
    "wild-wild-75",
    "arch-arch-arch-wild-75",
    "wild-own.240.240.240.240.240-75",
    "wild-own.40.40.40.40-75",
    "wild-own.40.40.40.40.40.40-75",
    "wild-own.40.40.40.40.50-75",
    "wild-own.40.40.40.40.9223372036854775807-75",
    "wild-arch-91",
    "wild-arch-99999999999999999999",
    "wild-arch--75",
    "wild-oak-75",
    "wild-" + "arch-".repeat(20_000) + "75",
  )
  expect plan_in("plan={plan}") is none
}

test "whatever is put into a link, it gives an allowed plan or none" (
  seed: u16,
  place: u8,
  text: Text,
) {
  fragment = fragment_of(drawn_plan(seed))
  at = place % fragment.size
  expect plan_in(fragment[..at] + text + fragment[at..])?.refusal() is none
}

test "another fragment isn't taken for a plan" {
  expect not is_for_plan(each("", "water", "_=_", "plans"))
}
