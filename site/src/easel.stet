// The pictures, each under its tab.
import extra/zoomable { Zoom, Zoomable }
import widgets/tabs
import ./eyelet { eyelet_for, punched }
import ./hand
import ./layout { Layout, Survey }
import ./remarks
import ./sheet
import ./sheet_view { Sheet }
import ./stage { Stage }
import ./studio
import ./undoing { UndoButtons }
import ./viewing { Picture }
import ./wreath { Wreath }

var zoom = Zoom.new()

pub fn show(wanted: Picture) {
  if wanted == viewing.picture { return }
  hand.let_go()
  hand.look_away()
  remarks.hear(:tab_changed)
  viewing.set_picture(wanted)
  @zoom = Zoom.new()
  measure()
}

// Shows all of what would be saved or printed.
pub fn show_keepsake() {
  if viewing.picture == :apple { show(:ornament) }
  @zoom = Zoom.new()
  measure()
}

pub fn show_outline(is_wanted: Bool) {
  if viewing.picture == :apple { show(:ornament) }
  viewing.set_outline(is_wanted)
}

pub fn ask_for_eyelet(is_wanted: Bool) {
  if is_wanted and viewing.picture == :apple { show(:ornament) }
  studio.ask_for_eyelet(is_wanted)
}

pub live is_wreath = viewing.picture == :wreath

// The wreath if that's showing, and otherwise the ornament.
live drawing = if @is_wreath {
  studio.wreath.drawing(studio.peel)
} else {
  sheet.ornament(studio.peel)
}

// These are kept apart so that a change of size doesn't write out every letter again.
live marked_pieces = @drawing.pieces(studio.variety, is_mixed: studio.wreath.is_mixed)
pub live pieces = punched(@marked_pieces, @eyelet)

// All that the drawing depends on.
live subject = (studio.shaping, if @is_wreath { some(studio.wreath) } else { none })

// Measuring at every key would slow typing and paring, so it waits for a pause.
var measured = (@subject, Survey(@drawing))
pub live is_measured = @measured.0 == @subject
pub live survey = @measured.1
pub live plan = Layout(@survey, studio.print_choice)

// Until a changed peel is measured, this goes by the last one's scale.
live needs_eyelet = studio.wants_eyelet and not @is_wreath
pub live eyelet = if @needs_eyelet { eyelet_for(studio.peel, @drawing, @plan) } else { none }
pub live is_eyelet_left_out = @needs_eyelet and @eyelet is none

task measure_after_pause {
  restart on @subject

  await sleep(150ms)
  measure()
}

pub fn measure() {
  if not @is_measured { @measured = (@subject, Survey(@drawing)) }
}

pub fn caption() -> Text {
  "A {if viewing.picture == :wreath { "wreath" } else { "peel" }} that says: {studio.spelling.words()}"
}

pub view Easel() {
  <div class="easel">
    <tabs.Tabs
      id="pictures"
      aria-label="Pictures"
      items={Picture.all}
      selected={viewing.picture}
      on.select={show(value)}
    >
      view label(tab) { {tab.label} }
    </tabs.Tabs>
    <UndoButtons/>
    <tabs.Panel id="pictures">
      if viewing.picture == :apple {
        <div class="frame"><Stage/></div>
        <Hint usual={hand.hint}/>
      } else {
        <div class="frame" class.lines-only={viewing.is_outline}>
          <Zoomable label="Close-up" zoom={edit @zoom}>
            <Sheet pieces={@pieces} layout={@plan} label={caption()}/>
          </Zoomable>
        </div>
        if viewing.picture == :wreath {
          <WreathDials wreath={studio.wreath}/>
          <Hint usual="The copies overlap, so cut round the whole wreath, and not round each peel."/>
        } else {
          hanger = if @eyelet is none { "one coil" } else { "the hole" }
          <Hint usual="The whole peel, as it will print. Cut round it, and hang it by {hanger}."/>
        }
      }
    </tabs.Panel>
  </div>
}

// The line under the picture.
view Hint(usual: Str) {
  remark = remarks.current?.words

  <p id="hint" role="status" class.remark={remark is not none}>{remark else usual}</p>
}

view WreathDials(wreath: Wreath) {
  <div class="dials">
    <label>
      "Copies"
      <input
        type="range"
        min="4"
        max="12"
        value={wreath.copies}
        on.input={studio.set_copies(value)}
      />
    </label>
    <label>
      "Swirl"
      <input type="range" min="0" max="60" value={wreath.swirl} on.input={studio.set_swirl(value)}/>
    </label>
    <label>
      <input type="checkbox" checked={wreath.is_mixed} on.change={studio.mix_papers(checked)}/>
      "Mix the papers"
    </label>
  </div>
}
