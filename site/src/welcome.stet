// What people see before they're members: the sign-in form, and then the wait to be let in.
import icons { Icon }
import ./sign_in { SignInForm }

pub view Welcome() {
  <main class="welcome">
    <div class="stack">
      <h1>"Who Passed Us in Line"</h1>
      <p>
        "Say when you joined the line and when you got in. Together, our trips show the port how much of the waiting comes from being overtaken."
      </p>
      <Sketch/>
      <p class="row privacy">
        <Icon name={icons.lock}/>
        "Only you and the secretary see which trips are yours."
      </p>
    </div>
    <SignInForm/>
  </main>
}

// Three trucks keep their order, and a fourth passes them all.
view Sketch() {
  <svg viewBox="0 0 360 170" role="img" aria-label="One truck's line crossing three others">
    <text x="0" y="12">"Joined"</text>
    <text x="360" y="12" text-anchor="end">"Got in"</text>
    <path class="scales" d="M10 24V168M350 24V168"/>
    <path class="kept" d="M10 34L350 104M10 59L350 129M10 84L350 154"/>
    <path class="jumped" d="M10 114L350 74"/>
    for (x, y) in [(103, 103), (180, 94), (257, 85)] key x { <circle cx={x} cy={y} r="5"/> }
  </svg>
}

// The screen that was asked for takes this one's place as soon as the secretary lets them in.
pub view NotLetIn() {
  task live { await Server.follow_changes() }

  <div class="empty">
    <Icon name={icons.hourglass}/>
    <h1>"Ask the secretary to let you in"</h1>
    <p>
      "Your account is ready. If you're in a line now, note the time that you joined it, and report the trip once you're let in."
    </p>
    <button on.click={Server.sign_out("/")}>"Sign out"</button>
  </div>
}
