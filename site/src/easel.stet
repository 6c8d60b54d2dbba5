// The pictures, each under its tab.
import widgets/tabs
import ./sheet
import ./sheet_view { Sheet }
import ./stage { Stage }
import ./studio

pub table Picture | label: Str {
  apple           | "Apple"
  ornament        | "Ornament"
}

pub var picture = Picture.apple

pub view Easel() {
  <div class="easel">
    <tabs.Tabs
      id="pictures"
      aria-label="Pictures"
      items={Picture.all}
      selected={@picture}
      on.select={@picture = value}
    >
      view label(tab) { {tab.label} }
    </tabs.Tabs>
    <tabs.Panel id="pictures">
      <div class="frame">
        match @picture {
          :apple => <Stage/>
          :ornament => <Sheet
            pieces={sheet.ornament(studio.peel, studio.design.variety)}
            label="A peel that says: {studio.spelling.words()}"
          />
        }
      </div>
    </tabs.Panel>
  </div>
}
