// Choosing a village as one's own.
import icons { Icon }
import ../../src/account
import ../../src/homes

pub view HomeChoice(id: Text, name: Text) {
  live me = Server.account.me_if_signed_in()
  live home = Server.homes.mine()

  // Each is none until the server has answered.
  if @me is some(signed_in) and @home is some(chosen) {
    <div class="card stack home-choice">
      if signed_in is none {
        <p>
          "Do you live in {name}? "
          <a href="/sign-in">"Sign in or join"</a>
          " to get its changes by email."
        </p>
      } else if chosen is some(choice) and choice.village_id == id {
        <p class="row">
          <Icon name={icons.house}/>
          <strong>"{name} is your village."</strong>
          <button class="link end" on.click={await Server.homes.forget()}>"Forget it"</button>
        </p>
        <label>
          <input
            type="checkbox"
            role="switch"
            checked={choice.wants_mail}
            on.change={await Server.homes.choose(id, checked)}
          />
          "Email me when its dates or times change"
        </label>
      } else {
        <p>
          "Do you live in {name}? Its visits can be the first thing that you see, and we'll email you its changes."
        </p>
        <div>
          <button class="primary" on.click={await Server.homes.choose(id, true)}>
            <Icon name={icons.house}/>"Make this my village"
          </button>
        </div>
      }
    </div>
  }
}
