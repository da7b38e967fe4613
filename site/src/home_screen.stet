// The first screen sends each person on to their own, and keeps a newcomer until they have a job.
import icons { Icon }
import router
import ../../src/account
import ./layout { Shell }

view HomeScreen() at "/" in Shell {
  live me = await Server.account.me()

  task move_on {
    restart on @me

    match @me.position {
      :dispatcher => router.replace("/board")
      :driver => router.replace("/cab")
      :receiver => router.replace("/dock")
      :newcomer => {}
    }
  }

  if @me.position is :newcomer {
    <div class="empty">
      <Icon name={icons.hourglass}/>
      <h1>"Nearly there, {@me.name}"</h1>
      <p>
        "Ask a dispatcher to make you a driver or a store's receiver. This page will move on when they have."
      </p>
    </div>
  }
}
