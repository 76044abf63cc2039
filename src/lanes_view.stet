// Draws the lanes side by side: each bank's gauge, its byte counts and its pieces.
import extra/tui { Frame, Style }
import ./app { App }
import ./bank { Bank }
import ./cartridge { Lane }
import ./console { address, bank_size, hex }
import ./look
import ./sight { Link }

// Four lanes fit on a terminal of 80 columns. The widths include the line between two lanes.
const min_lane_width = 20
const max_lane_width = 40
const min_width_for_addresses = 27

// The title, the gauge and the byte counts, with or without a rule below them.
fn heading_rows(has_rule: Bool) -> Size {
  if has_rule { 5 } else { 4 }
}

// Enough for three pieces, and the row that says how many are left out.
pub fn min_rows(has_rule: Bool) -> Size { heading_rows(has_rule) + 4 }

// `links` are those of the selected piece.
pub fn draw(edit frame: Frame, state: App, links: [Link], has_rule: Bool) {
  columns = visible_columns(state, max(frame.columns / min_lane_width, 1))
  width = min(frame.columns / columns.size, max_lane_width)
  for place, column in columns {
    var area = Frame.new((max(width - 1, 0), frame.rows))
    draw_lane(edit area, state, links, state.version.lane_at(column), has_rule)
    frame.put_frame(place * width, 0, area)

    // An arrow on the line after a lane says that the lanes next to it are scrolled away.
    next = columns.get(place + 1) else state.version.column_count()
    for row in 0..frame.rows { frame.put((place + 1) * width - 1, row, "│", look.faint) }
    if next > column + 1 {
      frame.put(
        (place + 1) * width - 1,
        0,
        if place + 1 < columns.size { "◂" } else { "▸" },
        look.strong,
      )
    }
  }
}

// The fixed bank stays on the screen, as it does on the console, and the other lanes scroll.
fn visible_columns(state: App, room: Size) -> List<Size> {
  cursor = state.version.column_of(state.lane)
  if room == 1 { return [cursor] }

  others = state.version.column_count() - 1
  first = 1 + first_visible(max(cursor - 1, 0), others, room - 1)
  [0] + List.filled_by(min(others, room - 1), at => Size(first + at))
}

// Returns where a window of `room` items starts, if it keeps the cursor near its middle.
fn first_visible(cursor: Size, count: Size, room: Size) -> Size {
  (cursor - room / 2).clamp(0, max(count - room, 0))
}

fn draw_lane(edit area: Frame, state: App, links: [Link], lane: Lane, has_rule: Bool) {
  draw_title(edit area, state, lane)
  if lane is :bank(number) {
    bank = state.version.cart.banks[number]
    draw_gauge(edit area, bank, if lane == state.lane { state.row } else { none })
    draw_usage(edit area, bank)
  } else {
    bytes = state.version.pieces_in(lane).sum(piece => piece.size)
    area.put(1, 2, "not in any bank", look.faint)
    area.put(1, 3, "{bytes.with_commas()} bytes", look.plain)
  }

  top = heading_rows(has_rule)
  if has_rule { area.put(0, top - 1, "─".repeat(area.columns), look.faint) }
  draw_pieces(edit area, top, state, links, lane)
}

fn draw_title(edit area: Frame, state: App, lane: Lane) {
  is_hidden = sight.are_never_seen_together(state.lane, lane)
  title = " {lane.title()} "
  area.put(0, 0, title, Style { bold: not is_hidden, dim: is_hidden, reverse: lane == state.lane })
  if state.version.pieces_in(lane).any(piece => state.version.flagged.has(piece.name)) {
    area.put(title.size, 0, look.flag, look.wrong)
  }

  if is_hidden { put_right(edit area, 0, "hidden", look.faint) }
}

// Each cell shows what's at the middle of its share of the bank. The selected piece shows in every
// cell that it touches, so that it can be found however small it is.
fn draw_gauge(edit area: Frame, bank: Bank, selected: Size?) {
  cells = area.columns - 2
  for cell in 0..cells {
    (start, end) = (cell * bank_size / cells, (cell + 1) * bank_size / cells)
    is_selected = selected is some(at)
      and at < bank.pieces.size
      and bank.offsets[at] < end
      and start < bank.offsets[at] + bank.pieces[at].size
    (sign, style) = if is_selected {
      ("█", look.strong)
    } else {
      gauge_cell(bank, (start + end) / 2)
    }

    area.put(1 + cell, 1, sign, style)
  }
}

fn gauge_cell(bank: Bank, offset: Int) -> (Text, Style) {
  started = bank.offsets.partition_point(start => start <= offset)
  if started > 0 and offset < bank.offsets[started - 1] + bank.pieces[started - 1].size {
    kind = bank.pieces[started - 1].kind
    return (if kind is :routine { "▓" } else { "▒" }, look.kind_style(kind))
  }

  if started < bank.pieces.size { ("░", look.costly) } else { ("·", look.faint) }
}

fn draw_usage(edit area: Frame, bank: Bank) {
  usage = bank.usage()
  for at, (title, bytes) in [("used", usage.used), ("pad", usage.padding), ("free", usage.free)] {
    area.put(at * 6, 2, title.pad_start(6), look.faint)
    area.put(at * 6, 3, "{bytes}".pad_start(6), look.plain)
  }
}

fn draw_pieces(edit area: Frame, top: Size, state: App, links: [Link], lane: Lane) {
  count = state.version.pieces_in(lane).size
  rows = max(area.rows - top, 0)

  // If they don't all fit, the last row says how many are left out.
  room = if count > rows and rows > 1 { rows - 1 } else { rows }
  first = if lane == state.lane { first_visible(state.row, count, room) } else { 0 }
  end = min(first + room, count)
  for at in first..end {
    draw_piece(edit area, top + at - first, state, links, lane, at)
  }

  if room < rows {
    area.put(3, top + room, "↑ {first}  ↓ {count - end}", look.faint)
  }
}

fn draw_piece(edit area: Frame, row: Int, state: App, links: [Link], lane: Lane, at: Size) {
  piece = state.version.pieces_in(lane)[at]
  link = links.first_where(each => each.other.piece.name == piece.name)
  style = Style {
    ..look.kind_style(piece.kind),
    bold: link is not none,
    dim: link is none and sight.are_never_seen_together(state.lane, lane),
    reverse: lane == state.lane and at == state.row,
  }

  is_marked = state.marked.has(piece.name)
  var start = "{if is_marked { look.mark } else { look.kind_sign(piece.kind) }} "
  if lane is :bank(number) and area.columns >= min_width_for_addresses {
    start.add("{hex(address(number, state.version.cart.banks[number].offsets[at]), 4)} ")
  }

  pin = if state.version.cart.entries[piece.name].is_pinned { " {look.pin}" } else { "" }
  size = " {piece.size}"
  room = max(area.columns - 1 - size.size, 0)
  area.put(1, row, " ".repeat(room) + size, style)
  area.put(1, row, tui.truncate("{start}{piece.name}{pin}", room), style)
  if state.version.flagged.has(piece.name) {
    area.put(0, row, look.flag, look.wrong)
  } else if link is some(found) {
    area.put(0, row, look.link_sign(found), look.reach_style(found.reach))
  }
}

fn put_right(edit area: Frame, row: Int, text: Str, style: Style) {
  area.put(area.columns - 1 - tui.display_width(text), row, text, style)
}
