// Gives the player a link that deals their picture to a friend, as a card.
import browser
import icons { Icon }
import widgets/toasts
import ./cards
import ./game

pub view ChallengeButton() {
  // If the browser won't copy the link, it's shown for the player to copy.
  var is_link_shown = false

  live id = cards.id_to_share(game.card, game.folding, game.is_solved)
  live link = "{window.origin}/?card={@id}"

  action copy_link() {
    skip if running

    @is_link_shown = not await Clipboard.write(@link)
    if not @is_link_shown {
      toasts.show("Copied a link that deals this picture as a card.", kind: :success)
    }
  }

  <button on.click={copy_link()}><Icon name={icons.link}/>"Challenge a friend"</button>
  if @is_link_shown {
    <input readonly aria-label="The link to send" value={@link}/>
  }
}
