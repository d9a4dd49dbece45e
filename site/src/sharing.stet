// Links to plans: making one, and taking up the one that the page was opened by.
import browser
import router
import ./planning
import ./rules/links
import ./rules/plans { Plan }

pub fn link_to(plan: Plan) -> Text {
  "{window.origin}{window.location.pathname}#{links.fragment_of(plan)}"
}

live offered = links.plan_in(router.fragment())

// The address's link, if it's meant as a plan and holds none that's allowed.
pub live bad_link: Text? = if links.is_for_plan(router.fragment()) and @offered is none {
  router.fragment()
} else {
  none
}

task offer_plan {
  restart on router.fragment()

  if @offered is some(plan) { planning.open(plan) }
}

// A link stays in the address for as long as the planner offers it, or its notice shows.
pub fn forget_link() {
  if not links.is_for_plan(router.fragment()) { return }
  (address, _) = router.url.cut('#')
  router.replace(Href.on_this_site(address) else "/")
}
