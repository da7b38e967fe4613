// The first screen. It keeps a newcomer until they're given a job.
import icons { Icon }
import ../../src/account
import ./layout { Shell }

view HomeScreen() at "/" in Shell {
  live me = await Server.account.me()

  if @me.position is :newcomer {
    <div class="empty">
      <Icon name={icons.hourglass}/>
      <h1>"Nearly there, {@me.name}"</h1>
      <p>
        "Ask a dispatcher to make you a driver or a store's receiver. This page will move on when they have."
      </p>
    </div>
  }
}
