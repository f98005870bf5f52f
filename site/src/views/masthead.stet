// The bar along the top, with all that's done to a map as a whole.
import icons { Icon }
import uploads
import widgets/menus { Menu, MenuItem }
import ../state/files
import ../state/store
import ./help { HelpButton }

pub view Masthead() {
  <header class="masthead">
    <h1>"Salt Mine " <em>"Map Brush"</em></h1>
    <button class="ghost" disabled={store.is_for_players} on.click={await files.start_blank()}>
      <Icon name={icons.file_plus}/>
      <span class="word">"New map"</span>
    </button>
    <button class="ghost" disabled={store.is_for_players} on.click={await files.show_example()}>
      <Icon name={icons.map}/>
      <span class="word">"Example"</span>
    </button>
    <uploads.FileButton
      class="ghost"
      accept=".json"
      multiple={false}
      disabled={store.is_for_players}
      on.files={if value.first() is some(file) { await files.open(file) }}
    >
      <Icon name={icons.folder_open}/>
      <span class="word">"Open"</span>
    </uploads.FileButton>
    <Menu class="ghost">
      view label() {
        <Icon name={icons.download}/>
        <span class="word">"Save"</span>
      }
      <MenuItem on.click={files.download_svg()}>
        if store.is_for_players {
          "Picture of the players' copy (SVG)"
        } else {
          "Picture of the map (SVG)"
        }
      </MenuItem>
      <MenuItem disabled={store.is_for_players} on.click={await files.copy_key()}>
        "Copy the key as text"
      </MenuItem>
      <MenuItem on.click={files.save()}>"File to open here later"</MenuItem>
    </Menu>
    <HelpButton/>
    <button class="primary" on.click={Window.print()}>
      <Icon name={icons.printer}/>
      <span class="word">"Print"</span>
    </button>
  </header>
}
