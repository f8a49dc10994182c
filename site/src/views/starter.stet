// The choice of what a draft starts as.
import ./cards { Card, Cards }
import ./popup { Popup }
import ../drafts { Draft, Offer, Whose }
import ../gullies
import ../maker
import ../rules/layout { Layout, blank_sizes }
import ../shelf
import ../visits

pub view Starter(on.close) {
  fn start(layout: Layout, name: Str) {
    maker.start(Draft { name, layout })
    enter()
  }

  fn enter() {
    visits.open_maker()
    on.close()
  }

  <Popup title="Make a gully" on.close={on.close()}>
    <Cards>
      for offer in drafts.offers key offer.whose {
        <OfferCard
          offer={offer}
          on.choose={
            maker.go_on(offer.whose)
            enter()
          }
        />
      }
      for (width, height) in blank_sizes key width {
        blank = Layout.blank(width, height)
        <li>
          <Card layout={blank} on.click={start(blank, "")}>"Blank, {width} by {height}"</Card>
        </li>
      }
      for gully in gullies.all key gully.name {
        layout = Layout.of(gully.course)
        <li>
          <Card layout={layout} on.click={start(layout, gully.name)}>"Copy {gully.name}"</Card>
        </li>
      }
      for design in shelf.designs key design.layout.key() {
        <li>
          <Card layout={design.layout} on.click={start(design.layout, design.name)}>
            "Copy your “{design.name}”"
          </Card>
        </li>
      }
    </Cards>
  </Popup>
}

table invitation(whose: Whose) -> Str {
  :yours        => "Go on with your draft"
  :another_tabs => "Go on with another tab's draft"
}

view OfferCard(offer: Offer, on.choose) {
  (draft, words) = (offer.draft, invitation(offer.whose))

  <li>
    <Card
      layout={draft.layout}
      aria-label={words}
      aria-description={draft.name}
      on.click={on.choose()}
    >
      <strong>{words}</strong>
      <small>{draft.name}</small>
    </Card>
  </li>
}
