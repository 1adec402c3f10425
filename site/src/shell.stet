// The frame around the screens that need an account.
import icons { Icon }
import router
import ../../src/account
import ./layout { Layout }

pub view Shell(children: view()) in Layout {
  live me = await Server.account.me()

  task live { await Server.follow_changes() }

  <div class="shell">
    <header>
      <a class="brand" href="/"><Icon name={icons.key_round}/>"Keys Tonight"</a>
      <nav>
        if @me.role is :manager {
          <a href="/buildings" aria-current={current("buildings")}>
            <Icon name={icons.building_2}/>"Buildings"
          </a>
        }
        if @me.role is :supervisor {
          <a href="/people" aria-current={current("people")}><Icon name={icons.users}/>"People"</a>
        }
        <a href="/account" aria-current={current("account")}><Icon name={icons.user}/>"Account"</a>
      </nav>
      <div class="row">
        <span class="wide-only">{@me.name}</span>
        <button class="ghost" on.click={Server.sign_out("/")}>"Sign out"</button>
      </div>
    </header>
    <main class="flow">children()</main>
  </div>
}

fn current(section: Str) -> Literal? {
  if router.segments().first() == section { "page" } else { none }
}
