// Gives the player a link that deals their picture to a friend, as a card.
import browser
import icons { Icon }
import widgets/toasts
import ./cards
import ./game

pub view ChallengeButton() {
  // If the browser won't copy the link, it's shown for the player to copy.
  var is_link_shown = false

  live id = cards.id_to_share(game.card, game.folding, game.is_solved)
  live link = @id.map(it => "{window.origin}/?card={it}")

  action copy_link() {
    skip if running

    text = @link else {
      toasts.show("This picture needs no fold, so there’s no link to copy.", kind: :warning)
      return
    }

    @is_link_shown = not await Clipboard.write(text)
    if not @is_link_shown {
      toasts.show("Copied a link that deals this picture as a card.", kind: :success)
    }
  }

  <button on.click={copy_link()}><Icon name={icons.link}/>"Challenge a friend"</button>
  if @is_link_shown and @link is some(link) {
    <input readonly aria-label="The link to send" value={link}/>
  }
}
