// The frame around the screens that need an account.
import icons { Icon }
import router
import ../../share/wording { day_and_clock_text }
import ../../src/account
import ../../src/center
import ./layout { Layout }

pub view Shell(children: view()) in Layout {
  live me = await Server.account.me()
  live clock = await Server.center.clock()

  task live { await Server.follow_changes() }

  // Who is available also changes with the time, when nobody has saved anything.
  task keep_time {
    loop {
      await sleep(15s)
      Server.refresh()
    }
  }

  <div class="shell">
    <header>
      <a class="brand" href="/"><Icon name={icons.key_round}/>"Keys Tonight"</a>
      <nav>
        if @me.role is :manager {
          <a href="/buildings" aria-current={current("buildings")}>
            <Icon name={icons.building_2}/>"Buildings"
          </a>
        } else {
          <a href="/dispatch" aria-current={current("dispatch")}>
            <Icon name={icons.phone_call}/>"Dispatch"
          </a>
          <a href="/tonight" aria-current={current("tonight")}>
            <Icon name={icons.moon}/>"Tonight"
          </a>
        }
        if @me.role is :supervisor {
          <a href="/people" aria-current={current("people")}><Icon name={icons.users}/>"People"</a>
          <a href="/settings" aria-current={current("settings")}>
            <Icon name={icons.settings}/>"Settings"
          </a>
        }
        <a href="/account" aria-current={current("account")}><Icon name={icons.user}/>"Account"</a>
      </nav>
      <div class="row">
        <time class="center-clock" data-tip="The time at the dispatch center" tabindex="0">
          <Icon name={icons.clock}/>{day_and_clock_text(@clock.now)}
        </time>
        <span class="own-name">{@me.name}</span>
        <button class="ghost" on.click={Server.sign_out("/")}>"Sign out"</button>
      </div>
    </header>
    <main class="flow">
      if @clock.zone_name is none {
        <p class="alert warning">
          <span>
            "Times are in UTC until a supervisor chooses the center's time zone. "
            if @me.role is :supervisor { <a href="/settings">"Choose the time zone"</a> }
          </span>
        </p>
      }
      children()
    </main>
  </div>
}

fn current(section: Str) -> Literal? {
  if router.segments().first() == section { "page" } else { none }
}
