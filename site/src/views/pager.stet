// Back and More, for a list that's shown a few problems at a time.

pub const page_size = 3

// If the page has two lists, `items` tells a screen reader which this is.
pub view Pager(edit page: Size, total: Int, items: Str? = none) {
  live skipped = @page * page_size

  if total > page_size {
    <div class="pager">
      <span class="range">"{@skipped + 1}–{min(total, @skipped + page_size)}"</span>
      <button
        class="ghost small"
        aria-label={items.map(it => "Back to earlier {it}")}
        disabled={@page == 0}
        on.click={@page -= 1}
      >
        "Back"
      </button>
      <button
        class="small"
        aria-label={items.map(it => "More {it}")}
        disabled={@skipped + page_size >= total}
        on.click={@page += 1}
      >
        "More"
      </button>
    </div>
  }
}
