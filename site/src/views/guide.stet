// The help dialog, and the keyboard shortcuts that it lists.
import icons { Icon }
import widgets/shortcuts { Command }
import ../console
import ./headed_dialog { HeadedDialog }

type Shortcut = pause | skip | help

const commands = [
  Command { id: Shortcut.pause, label: "Pause or play", keys: "p" },
  Command { id: Shortcut.skip, label: "Skip 15 minutes", keys: "s" },
  Command { id: Shortcut.help, label: "Show this guide", keys: "?" },
]

var listener = shortcuts.Listener()

pub fn press(event: KeyEvent) {
  match @listener.press(event, commands) else return {
    :pause => console.toggle_pause()
    :skip => console.advance(15)
    :help => console.show_dialog(:guide)
  }
}

pub view GuideButton() {
  <button
    class="ghost icon"
    aria-label="How it works"
    data-tip="How it works"
    on.click={console.show_dialog(:guide)}
  >
    <Icon name={icons.circle_question_mark}/>
  </button>
  if console.dialog == :guide { <Guide/> }
}

view Guide() {
  <HeadedDialog
    heading="You run the Kestrel"
    class="guide"
    aria-label="Guide"
    on.close={console.show_dialog(none)}
  >
    <p>
      "A train of 20 seats leaves every minute. Guests either stand in the walk-up line, or take a free 15-minute slot and come back for it. You decide how the two lines merge, and what the sign says."
    </p>
    <h3>"Whatever you do"</h3>
    <ul>
      <li>"A party rides on one train, and no row is overfilled."</li>
      <li>"A slot that a breakdown runs into stays valid all day. Those guests are pink."</li>
      <li>
        "New slots come only from what's left after existing promises and the walk-up minimum."
      </li>
    </ul>
    <h3>"Clearing the lines"</h3>
    <p>
      "While the ride is stopped, and before 20:00, you can send guests off with passes. The return line gets all-day ones. Walk-up and single riders get the next return times, longest standing first. If there aren't enough, those who have stood longest keep their places, and only the back of the line goes. Those two entrances then stay shut until the stop ends. Everyone who's sent out comes back, and the time that they stood still counts in the hours in line."
    </p>
    <h3>"Putting off your return time"</h3>
    <p>
      "While your own party holds a return time, press “Half an hour later” on its ticket to move it back by 30 minutes, as often as you like. Its old seats go back on offer. If the later slot can't be had, the ticket says why, and your party keeps its time."
    </p>
    <h3>"Things to try"</h3>
    <ul>
      <li>"Break the lift motor, and watch the backlog eat the afternoon's free slots."</li>
      <li>"Do it again with the sign set to the last rider's wait, and see who it misleads."</li>
      <li>"Clear the lines as the ride stops, and compare the day's hours in line."</li>
      <li>"Merge by the longest wait, and see what a return time is still worth."</li>
    </ul>
    <shortcuts.Sheet commands={commands}/>
    <footer>
      <button class="primary" on.click={console.show_dialog(none)}>"Back to the ride"</button>
    </footer>
  </HeadedDialog>
}
