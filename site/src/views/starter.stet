// The choice of what a draft starts as.
import ./cards { Card, Cards }
import ./popup { Popup }
import ../gullies
import ../maker
import ../rules/layout { Layout, blank_sizes }
import ../shelf
import ../visits

pub view Starter(on.close) {
  fn start(layout: Layout, name: Str) {
    maker.start(layout, name)
    go_on()
  }

  fn go_on() {
    visits.open_maker()
    on.close()
  }

  <Popup title="Make a gully" on.close={on.close()}>
    <Cards>
      if maker.has_draft {
        <li>
          <Card layout={maker.layout} on.click={go_on()}>
            <strong>"Go on with your draft"</strong>
          </Card>
        </li>
      }
      for (width, height) in blank_sizes key width {
        blank = Layout.blank(width, height)
        <li>
          <Card layout={blank} on.click={start(blank, "")}>"Blank, {width} by {height}"</Card>
        </li>
      }
      for gully in gullies.all key gully.name {
        layout = Layout.of(gully.course())
        <li>
          <Card layout={layout} on.click={start(layout, gully.name)}>"Copy {gully.name}"</Card>
        </li>
      }
      for design in shelf.designs key design.layout.key() {
        <li>
          <Card layout={design.layout} on.click={start(design.layout, design.name)}>
            "Copy your “{design.name}”"
          </Card>
        </li>
      }
    </Cards>
  </Popup>
}
