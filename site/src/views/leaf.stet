import icons { Icon }
import ../pages { PageId }

// One page of the book, with its heading and the links to the pages on either side.
pub view Leaf(page: PageId, rubric: Str, title: Str, is_finished: Bool = true, children: view()) {
  <title>"{title} · Flowers for a Fixed Date"</title>
  <article class="book-leaf">
    <header>
      <p class="rubric">{rubric}</p>
      <h1 tabindex="-1" autofocus>{title}</h1>
    </header>
    children()
    <footer class="screen-only">
      if pages.neighbor(page, -1) is some(previous) {
        <a class="button ghost" href={pages.address(previous.page)}>
          <Icon name={icons.arrow_left}/>"Back"
        </a>
      }
      if pages.neighbor(page, 1) is some(next) {
        <a
          id="next-page"
          class="button"
          class.primary={is_finished}
          href={pages.address(next.page)}
        >
          "Next: {next.title}"<Icon name={icons.arrow_right}/>
        </a>
      }
    </footer>
  </article>
}
