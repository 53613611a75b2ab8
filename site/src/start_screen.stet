// The first screen is a resident's own village, if they have chosen one, and otherwise all of them.
import ../../src/homes
import ../../src/timetable
import ./layout { Wide }
import ./overview_screen { AllVillages }
import ./village_screen { OneVillage }

view StartScreen() at "/" in Wide {
  live own = await Server.homes.my_timetable()
  live overview = await Server.timetable.overview()

  if @own is some(shown) {
    <OneVillage shown={shown}/>
  } else {
    <AllVillages overview={@overview}/>
  }
}
