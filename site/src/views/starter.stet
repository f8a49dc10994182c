// The choice of what a draft starts as.
import ./cards { Card, Cards }
import ./popup { Popup }
import ../gullies
import ../maker { Draft }
import ../rules/layout { Layout, blank_sizes }
import ../shelf
import ../visits

pub view Starter(on.close) {
  fn start(layout: Layout, name: Str) {
    maker.start(layout, name)
    enter()
  }

  fn enter() {
    visits.open_maker()
    on.close()
  }

  <Popup title="Make a gully" on.close={on.close()}>
    <Cards>
      if maker.offered is some(draft) {
        <Offer
          draft={draft}
          words="Go on with your draft"
          on.choose={
            maker.go_on()
            enter()
          }
        />
      }
      if not maker.is_saved and maker.from_elsewhere is some(draft) {
        <Offer
          draft={draft}
          words="Go on with another tab's draft"
          on.choose={
            maker.catch_up()
            enter()
          }
        />
      }
      for (width, height) in blank_sizes key width {
        blank = Layout.blank(width, height)
        <li>
          <Card layout={blank} on.click={start(blank, "")}>"Blank, {width} by {height}"</Card>
        </li>
      }
      for gully in gullies.all key gully.name {
        layout = Layout.of(gully.course)
        <li>
          <Card layout={layout} on.click={start(layout, gully.name)}>"Copy {gully.name}"</Card>
        </li>
      }
      for design in shelf.designs key design.layout.key() {
        <li>
          <Card layout={design.layout} on.click={start(design.layout, design.name)}>
            "Copy your “{design.name}”"
          </Card>
        </li>
      }
    </Cards>
  </Popup>
}

view Offer(draft: Draft, words: Str, on.choose) {
  <li>
    <Card
      layout={draft.layout}
      aria-label={words}
      aria-description={draft.name}
      on.click={on.choose()}
    >
      <strong>{words}</strong>
      <small>{draft.name}</small>
    </Card>
  </li>
}
