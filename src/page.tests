import ./plans { Plan }
import ./towns

fn checked_page(file: Str) -> Page {
  page = Plan.of(file).page()
  :single(panel) = page.panels else panic("there's no close-up")

  rects =
    (panel.labels + page.labels).map(label => label.rect) + page.samples.map(sample => sample.rect)
  for at, rect in rects {
    expect page.bounds.union(rect) == page.bounds
    expect rects[..at].all(other => not rect.overlaps(other))
  }

  for label in page.labels {
    if label.rows[0].style is :title | :key {
      expect label.rect.nearest(geometry.home).length() > panel.diagram.dial.outer_radius()
    }
  }

  page
}

fn key_of(page: Page) -> List<Text> {
  page.labels.filter(label => label.rows[0].style is :key).map(label => copy label.rows[0].text)
}

test "the key has only the lines that are drawn" {
  lines = "line Red\nwait 1\nstops A -1- B\nline Blue\nwait 1\nstops A -1- C"
  expect key_of(checked_page("home A\n{lines}\ndestination C"))
    == ["Blue", "Destination", "Walk", "Typical wait", "Stop", "Transfer"]
  expect key_of(checked_page("home A\n{lines}\ndestination A")) == ["Destination", "Walk"]
}

test "the page holds a key with many lines" { _ = checked_page(towns.seeded_bush_file(1, 120)) }

test "the page holds very long names" {
  name = each("W".repeat(300), "Long Road ".repeat(60))
  _ = checked_page(
    "home {name}\nline {name}\nwait 1\nstops {name} -5- X{name}\ndestination X{name}"
  )
}
