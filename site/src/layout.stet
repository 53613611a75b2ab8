// What the screens share.
import avatar { Avatar }
import icons { Icon }
import router
import widgets/dialog
import widgets/toasts
import ../../src/account
import ./sign_in { SignInAgain }

// Goes around every screen.
view Layout(children: view()) {
  <title>"The library boat"</title>
  if Server.session_ended { <SignInAgain/> }

  // An invisible screen keeps its typing and its scroll position.
  <div class.signed-out={Server.session_ended}>children()</div>
  <dialog.ConfirmDialog/>
  <toasts.ToastList/>

  // The last title wins, and the screen's may be private.
  if Server.session_ended { <title>"Sign in again"</title> }
}

// The bar along the top. Only the crew have more than the timetable to go to.
pub view Shell(children: view()) in Layout {
  live me = await Server.account.me_if_signed_in()

  task live { await Server.follow_changes() }

  <div class="shell">
    <header>
      <a class="brand" href="/"><Icon name={icons.ship}/>"The library boat"</a>
      if @me is some(me) and me.allowed.has(:read_draft) {
        <nav>
          <NavLink section="plan" href="/plan"><Icon name={icons.calendar_days}/>"Plan"</NavLink>
          <NavLink section="rounds" href="/rounds"><Icon name={icons.repeat}/>"Rounds"</NavLink>
          <NavLink section="exceptions" href="/exceptions">
            <Icon name={icons.calendar_x}/>"Exceptions"
          </NavLink>
          <NavLink section="sailing" href="/sailing"><Icon name={icons.anchor}/>"Villages"</NavLink>
          <NavLink section="publish" href="/publish"><Icon name={icons.send}/>"Publish"</NavLink>
          <NavLink section="villages" href="/"><Icon name={icons.book_open}/>"Timetable"</NavLink>
        </nav>
      }
      <div class="row end">
        if @me is some(me) {
          <a class="button ghost" href="/account" aria-label="Your account">
            <Avatar name={me.name}/>
            <span class="wide-only">{me.name}</span>
          </a>
        } else {
          <a class="button" href="/sign-in">"Sign in or join"</a>
        }
      </div>
    </header>
    children()
  </div>
}

view NavLink(section: Str, children: view(), ...a) {
  <a
    aria-current={
      if router.segments().first() == section
          or (section == "villages" and router.segments().is_empty()) {
        "page"
      }
    }
    ...
  >
    children()
  </a>
}

pub view Wide(children: view()) in Shell { <main class="flow">children()</main> }

pub view Narrow(children: view()) in Shell { <main class="flow narrow">children()</main> }

// For choosing a password, when it doesn't matter who is signed in.
pub view Plain(children: view()) in Layout { <main class="flow narrow">children()</main> }

// An input and its label. If what's typed is refused, Stet puts the reason after the label, inside
// the div.
pub view Field(label: Str, ...input) {<div><label>{label} <input .../></label></div>}
