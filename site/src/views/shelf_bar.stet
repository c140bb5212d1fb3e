// The bar along the top, from which prints are opened and begun.
import icons { Icon }
import uploads
import widgets/menus
import ../backup
import ../saved
import ../selection
import ../words

pub view ShelfBar(on.plan) {
  <header class="screen-only">
    <span class="name"><Icon name={icons.layers}/>"Reduction Print Edition Board"</span>
    if not saved.projects.is_empty() {
      <menus.Menu class="ghost">
        view label() { "Your prints" <Icon name={icons.chevron_down}/> }
        for project in saved.projects {
          <menus.RadioItem
            checked={project.id == selection.open_project?.id}
            on.click={selection.open(project.id)}
          >
            "{project.run.plan.title} ({words.progress(project.run)})"
          </menus.RadioItem>
        }
      </menus.Menu>
    }
    <uploads.FileButton
      class="ghost"
      accept=".json"
      multiple={false}
      on.files={for file in value { backup.open(file) }}
    >
      <Icon name={icons.folder_open}/>"Open a backup"
    </uploads.FileButton>
    <button class="ghost" on.click={on.plan()}><Icon name={icons.plus}/>"New print"</button>
  </header>
}
