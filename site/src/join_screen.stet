// What an invitation to a household opens. Its link is /join#CODE.
import router
import ../../src/adults
import ./layout { Shell }

view JoinScreen() at "/join" in Shell {
  <title>"Join a household"</title>
  <h1>"You've been invited to a household"</h1>
  <form
    on.submit={
      await Server.adults.accept(router.fragment())
      router.replace("/household")
    }
  >
    <p>"You'll see its week at the box, and can keep its children's teams up to date."</p>
    <div><button class="primary">"Join the household"</button></div>
  </form>
}
