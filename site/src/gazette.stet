// The newspaper's review of the whole evening.
import widgets/dialog
import ./acts { Act }
import ./bouquet { all_roses }
import ./critic
import ./roses { RoseRow }
import ./winnings

pub view Gazette(on.close) {
  live total = winnings.bouquet.total()
  live notice = critic.review_evening(@total)

  <dialog.Dialog class="gazette" aria-label="The Morning Gazette" on.close={on.close()}>
    <article>
      <p class="masthead">"The Morning Gazette"</p>
      <h2>{@notice.headline}</h2>
      <p class="column">{@notice.story}</p>
      <ul>
        for act in Act.all {
          <li>
            <span>"{act.numeral}. {act.title}"</span>
            <RoseRow count={winnings.bouquet.roses_for(act)}/>
          </li>
        }
      </ul>
      <p class="lead total">"{@total} of {all_roses} roses"</p>
      <button class="primary" on.click={on.close()}>"Back to the theater"</button>
    </article>
  </dialog.Dialog>
}
