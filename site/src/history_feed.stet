// An applicant's history, with a box for comments.
import avatar { Avatar }
import locale
import widgets/relative_time { RelativeTime }
import ../../src/history { Happening, HistoryPage }
import ./amounts { Parts }

pub view HistoryFeed(applicant_id: Str, page: HistoryPage, edit cursor: Text) {
  <form
    on.submit={
      await Server.history.comment(applicant_id, form)
      form.reset()
      @cursor = ""
    }
  >
    <div>
      <textarea
        name="text"
        rows="1"
        aria-label="Your comment"
        placeholder="Ask a colleague to share a year…"
        required
      ></textarea>
    </div>
    <button>"Comment"</button>
  </form>
  <ol>
    for happening in page.happenings { <HappeningRow happening={happening}/> }
  </ol>
  if page.older is not none or not @cursor.is_empty() {
    <div class="row">
      <button disabled={@cursor.is_empty()} on.click={@cursor = ""}>"Newest"</button>
      <button disabled={page.older is none} on.click={@cursor = page.older else ""}>"Older"</button>
    </div>
  }
}

view HappeningRow(happening: Happening) {
  <li>
    <Avatar name={happening.author} aria-hidden="true"/>
    <div>
      <p>
        <span class="deed">
          <b>{happening.author}</b>
          " {happening.deed}"
          if happening.reply_by is some(day) { ", with a reply due by {locale.date(day)}" }
        </span>
        <small class="muted"><RelativeTime at={happening.at} is_past={true}/></small>
      </p>
      if happening.comment is some(comment) { <blockquote>{comment}</blockquote> }
      if not happening.parts.is_empty() { <Parts parts={happening.parts}/> }
    </div>
  </li>
}
