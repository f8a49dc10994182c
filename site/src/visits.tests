import codec
import json
import test_tabs { BrowserTab, becomes_true, css, open_blank_tab, wait }
import ./making {
  delete_yours, keep_as, keep_far_ferns, keep_nearer_brink, open_draft, start_draft, verdict_in,
  yours,
}
import ./reading { all_stored, choose, open_muted, play, text_of }
import ./rules/drafting { far_ferns, is_short, long_link, nearer_brink, painted, roomy_brink }

with test_tabs

const far = Design { name: "Far Ferns", layout: far_ferns() }

// The link that the list copies, from its path on, since each test browser has its own host.
fn copied_link(tab: BrowserTab, name: Str) -> Text {
  tab.click("Gullies")
  tab.click("Copy the link to {name}")
  link = tab.copied() else panic("nothing was copied")
  expect tab.value("Link to {name}") == link and link.starts_with("http")
  "/" + (link.cut_text("://").1?.cut('/').1 else panic("it has no path"))
}

fn friends_tab() -> BrowserTab {
  tab = open_blank_tab(browser: "friend")
  tab.store(:local, "has-sound", "false")
  tab
}

fn follow(tab: BrowserTab, link: Str) {
  tab.visit(link)
  wait(1s)
}

fn edited_link(from: Str, to: Str) -> Text {
  text = json.encode(far)
  expect text.contains(from)
  "/#gully=" + codec.base64_url(text.replace(from, to))
}

test "a link adds its gully in another browser, with no score, and only once" {
  set_time_limit(120s)
  sender = open_muted()
  sender.set_frame_rate(10)
  keep_far_ferns(sender)
  play(sender, "s q q q q w w w x s r x")
  link = copied_link(sender, "Far Ferns")

  tab = friends_tab()
  follow(tab, link)
  expect text_of(tab, "h2") == "Far Ferns" and text_of(tab, ".score dd") == "0|10|–"
  play(tab, "h")
  expect text_of(tab, ".commentary").ends_with("The ferns are 10 wriggles away.")
  play(tab, "s q")
  follow(tab, link)
  expect text_of(tab, "#wriggles") == "2" and yours(tab) == ["Far Ferns Par 10 2 wriggles in"]
  choose(tab, 1)
  tab.reload()
  wait(1s)
  expect text_of(tab, "h2") == "1. The Brink" and tab.address() == "/"

  delete_yours(tab, "Far Ferns")
  follow(tab, link)
  expect text_of(tab, "h2") == "Far Ferns" and text_of(tab, "#wriggles") == "0"
}

test "a link gives its name exactly, as plain text, but doesn't rename a gully that's there" {
  set_time_limit(120s)
  name = "Rock & <b>roll</b> #1? é"
  sender = open_muted()
  keep_nearer_brink(sender, name)
  play(sender, "q q")
  tab = friends_tab()
  follow(tab, copied_link(sender, name))
  expect text_of(tab, "h2") == name and tab.count(css("b")) == 0

  // The sender's list is still open.
  follow(sender, "/#" + Design { name: "Another", layout: nearer_brink() }.to_link())
  expect text_of(sender, "h2") == name and text_of(sender, ".score dd") == "0|2|2"
}

// Copies one of the twelve, keeps it under its own name, and gives its link.
fn link_to_copy_of(name: Str) -> Text {
  sender = open_draft("Copy {name}")
  expect becomes_true(10s, () => verdict_in(sender).starts_with("Par"))
  keep_as(sender, name)
  copied_link(sender, name)
}

test "a copy of each of the twelve has a short link, which opens with its name and par" {
  set_time_limit(300s)
  index = each(0..12)
  (name, par) = (gullies.all[index].name, [3, 4, 4, 5, 6, 6, 8, 9, 9, 10, 12, 15][index])
  link = link_to_copy_of(name)
  expect is_short(link[2..], 160)
  tab = friends_tab()
  follow(tab, link)
  expect text_of(tab, "h2") == name and text_of(tab, ".score dd") == "0|{par}|–"
}

test "a friend can solve a copy of Rockslide, which doesn't count toward the 36 fronds" {
  set_time_limit(120s)
  tab = friends_tab()
  tab.set_frame_rate(10)
  follow(tab, link_to_copy_of("Rockslide"))
  play(tab, "q s x s q q a x q w z x q w z")
  expect text_of(tab, ".score dd") == "15|15|15" and tab.count(css(".earned")) == 3
  tab.click("Gullies")
  expect text_of(tab, "#total") == "0 of 36 fronds"
}

test "a link is the same after play and in another browser, and changes with the name" {
  set_time_limit(120s)
  sender = open_muted()
  sender.set_frame_rate(10)
  keep_far_ferns(sender)
  link = copied_link(sender, "Far Ferns")
  sender.click("Close")
  play(sender, "s q q q q w w w x s")
  expect text_of(sender, ".score dd") == "10|10|10" and copied_link(sender, "Far Ferns") == link
  tab = friends_tab()
  follow(tab, link)
  expect text_of(tab, ".score dd") == "0|10|–" and copied_link(tab, "Far Ferns") == link

  sender.click("Close")
  start_draft(sender, "Copy your “Far Ferns”")
  keep_as(sender, "Further Ferns")
  renamed = copied_link(sender, "Further Ferns")
  fresh = open_blank_tab(browser: "stranger")
  follow(fresh, renamed)
  expect renamed != link
  expect text_of(fresh, "h2") == "Further Ferns" and text_of(fresh, ".score dd") == "0|10|–"
}

test "a link that was opened with a tracking id is passed on without it" {
  set_time_limit(120s)
  sender = open_muted()
  keep_far_ferns(sender)
  link = copied_link(sender, "Far Ferns")
  tab = friends_tab()
  follow(tab, link.replace("#", "?fbclid=abc&utm_source=chat#"))
  expect text_of(tab, "h2") == "Far Ferns" and text_of(tab, ".score dd") == "0|10|–"
  expect copied_link(tab, "Far Ferns") == link
}

test "however the page was reached, a link is just its address, the # and the gully" {
  set_time_limit(120s)
  query = each("", "?", "?a=1&a=2", "?next=/?b=%23c/")
  link = "#" + Design { name: "Why? #1", layout: nearer_brink() }.to_link()
  tab = friends_tab()

  // The query comes with the link, or else on a later visit.
  addresses: List<Text> = each(["/" + query + link], ["/" + link, "/" + query])
  for address in addresses { follow(tab, address) }
  expect copied_link(tab, "Why? #1") == "/" + link
}

test "the longest link is copied and opened, with its name exactly" {
  set_time_limit(120s)
  longest = Design { name: "🦕".repeat(30), layout: roomy_brink() }
  sender = open_muted()
  follow(sender, "/#gully=" + codec.base64_url(json.encode(longest)))
  link = copied_link(sender, longest.name)
  expect is_short(link[2..], 300)
  tab = friends_tab()
  follow(tab, link)
  expect text_of(tab, "h2") == longest.name and text_of(tab, ".score dd") == "0|3|–"
}

test "a long link, as the page used to give, still opens its gully" {
  tab = friends_tab()
  follow(tab, "/#" + long_link)
  expect text_of(tab, "h2") == "Far Ferns" and text_of(tab, ".score dd") == "0|10|–"
  expect copied_link(tab, "Far Ferns") == "/#" + far.to_link()
}

test "a link that's cut short, or that the maker wouldn't keep, is refused and saves nothing" {
  whole = "/#" + far.to_link()
  link = each(
    whole[..whole.size - 1],
    whole[..50],
    "/#" + long_link[..198],
    "/#g=",
    "/#g=%E0%A4%A",
    "/#gully=",
    "/#gully=%E0%A4%A",
    "/#" + Design { ..far, layout: painted(far.layout, 8, 9, :air) }.to_link(),
    "/#" + Design { ..far, layout: painted(far.layout, 15, 2, :boulder) }.to_link(),
    edited_link(".######.o.....", ".######ooooooo"),
  )

  tab = friends_tab()
  before = all_stored(tab)
  follow(tab, link)
  expect text_of(tab, ".toast").starts_with("That link can't be opened.")
  expect all_stored(tab) == before and yours(tab) == []
  play(tab, "q")
  expect text_of(tab, "h2") == "1. The Brink" and text_of(tab, "#wriggles") == "1"
}

test "after a refused link, the usual gully opens, even if that's a made one" {
  sender = open_muted()
  keep_nearer_brink(sender, "Nearer")
  play(sender, "x")
  before = all_stored(sender)
  tab = open_blank_tab()
  follow(tab, "/#gully=e30")
  expect text_of(tab, "h2") == "Nearer" and text_of(tab, "#wriggles") == "1"
  expect tab.count(css(".toast")) == 1 and all_stored(tab) == before
}

test "a par, a solution or a score that's written into a link counts for nothing" {
  tab = friends_tab()
  follow(tab, edited_link(`"name":`, `"par":1,"best":1,"solution":[],"name":`))
  expect text_of(tab, "h2") == "Far Ferns" and text_of(tab, ".score dd") == "0|10|–"
}

test "a link that's opened in the maker leaves the draft as it was" {
  tab = open_draft("Blank, 32 by 18")
  draft = tab.stored(:local, "draft")
  tab.click("Try it")
  follow(tab, "/#" + far.to_link())
  expect text_of(tab, "h2") == "Far Ferns" and tab.stored(:local, "draft") == draft
}

test "if the browser can't save, a link still opens, and can be passed on" {
  tab = friends_tab()
  tab.set_storage_full(true)
  follow(tab, "/#" + far.to_link())
  expect tab.has_text(css(".toast"), "This browser can't save “Far Ferns”")
  play(tab, "s")
  expect text_of(tab, ".score dd") == "1|10|–"
  expect copied_link(tab, "Far Ferns") == "/#" + far.to_link()
}
