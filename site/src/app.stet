// A dashboard for an ostrich hatchery.
import ./views/curves { CurvesPanel }

view Page() {
  <main>
    <header class="masthead">
      <img src="/egg.svg" alt="" width="40" height="40"/>
      <h1>"Eggs That Stay on Course"</h1>
      <p>
        "An ostrich egg has to lose about 14% of its weight as water. Too much or too little harms "
        "the chick. This season is made up."
      </p>
    </header>
    <CurvesPanel/>
  </main>
}
