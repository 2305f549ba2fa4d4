import icons { Icon }
import widgets/menus { Menu, MenuItem }
import ../downloads { Export }
import ../narrowing
import ../session

pub view ExportMenu() {
  <Menu class="primary end" disabled={session.standings.is_empty() or narrowing.answers.is_empty()}>
    view label() { <Icon name={icons.download}/>"Export" }
    for kind in Export.all {
      <MenuItem
        disabled={kind == :comparison and narrowing.basis is none}
        on.click={downloads.save_export(kind)}
      >
        {kind.label}
      </MenuItem>
    }
  </Menu>
}
