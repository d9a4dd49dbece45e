// Links to plans: making one, and taking up the one that the page was opened by.
import browser
import router
import widgets/toasts
import ./planning
import ./rules/links
import ./rules/plans { Plan }

const refusal = "That link is cut short, or holds no plan that can be planted. Nothing has changed."

pub fn link_to(plan: Plan) -> Text {
  "{window.origin}{window.location.pathname}#{links.fragment_of(plan)}"
}

// The link stays in the address for as long as the planner offers it, or its refusal shows.
task follow_link {
  restart on router.fragment()

  if not links.is_for_plan(router.fragment()) { return }
  if links.plan_in(router.fragment()) is some(plan) {
    planning.open(plan)
  } else {
    _ = await toasts.show_with_button(refusal, "OK", kind: :warning, duration: 0s)
    forget_link()
  }
}

pub fn forget_link() {
  if not links.is_for_plan(router.fragment()) { return }
  (address, _) = router.url.cut('#')
  router.replace(Href.on_this_site(address) else "/")
}
