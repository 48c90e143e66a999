// The button in a whole letter that moves it to a campaign, or puts it back.
import icons { Icon }
import widgets/menus
import ../dashboard
import ../rules/moves
import ./names

pub view Mover(row: Int) {
  live is_moved = dashboard.study.letters[row].is_moved
  live destinations = moves.destinations(dashboard.study, row)
  live companions = moves.companions(dashboard.study, row)

  // Each button takes the other's place, so it takes the focus too.
  fn move(campaign: Size) {
    dashboard.move(row, campaign)
    Window.focus("put-back")
  }

  fn put_back() {
    dashboard.put_back(row)
    Window.focus("move")
  }

  if @is_moved or not @destinations.is_empty() {
    <div class="mover">
      if @is_moved {
        <button id="put-back" on.click={put_back()}><Icon name={icons.undo_2}/>"Put back"</button>
      } else {
        <menus.Menu id="move" popup_label="Campaigns with this stance">
          view label() { "Move to a campaign" <Icon name={icons.chevron_down}/> }
          for campaign in @destinations {
            <menus.MenuItem on.click={move(campaign)}>
              <span class="destination">
                <b>{names.group_name(campaign)}</b>
                " {names.group_headline(dashboard.study, campaign)}"
              </span>
            </menus.MenuItem>
          }
        </menus.Menu>
      }
      <p>
        if @companions > 0 {
          "{@companions.with_noun("other submission has", "other submissions have")} the same "
          "words, and will go with it. "
        }
        "Moves aren't saved. They last until you open a file, go back to the example or reload."
      </p>
    </div>
  }
}
