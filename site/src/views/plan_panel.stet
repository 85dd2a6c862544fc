import widgets/tabs
import ../commands
import ../rules/hours { show_hours }
import ../session
import ./goals { Goals, ShortcutOffer }
import ./study_order { StudyOrder }
import ./weeks { Weeks }
import ./within_reach { WithinReach }

type Listing = study_order | within_reach | weeks

pub view PlanPanel() {
  var listing = Listing.study_order

  <aside aria-label="Your plan" tabindex="-1">
    <Summary/>
    if not session.map.goals.is_empty() { <Goals key={session.map.id}/> }
    <ShortcutOffer/>
    <tabs.Tabs
      id="listings"
      aria-label="Lists"
      items={Listing.all}
      selected={@listing}
      on.select={@listing = value}
    >
      view label(tab) {
        match tab {
          :study_order => "Study order"
          :within_reach => "Within reach ({within_reach.ready.size})"
          :weeks => "Weeks"
        }
      }
    </tabs.Tabs>
    <tabs.Panel id="listings" class="listing">
      match @listing {
        :study_order => <StudyOrder/>
        :within_reach => <WithinReach/>
        :weeks => <Weeks key={session.map.id}/>
      }
    </tabs.Panel>
  </aside>
}

view Summary() {
  live week_count = session.weeks.week_count(session.plan)

  <div class="summary">
    <h2 class="total" aria-live="polite">
      {show_hours(session.plan.hours)}
      <small>" to go, in {session.plan.steps.size.with_noun("step", "steps")}"</small>
    </h2>
    <p class="pace">
      <span class="weeks">"{@week_count.with_noun("week", "weeks")} at"</span>
      <input
        type="number"
        min="1"
        max="168"
        aria-label="Hours a week"
        value={session.map.weekly_hours}
        on.change={commands.set_weekly_hours(value)}
      />
      "hours a week"
    </p>
  </div>
}
