// The row of buttons above a made window.
import ../rules/design { Design }
import ../visit
import ./copying { CopyToStudioButton }
import ./removing { RemoveButton }
import ./sharing { LinkButton }

pub view MadeWindowTools(design: Design) {
  <div class="row made-tools">
    <LinkButton design={design}>
      <CopyToStudioButton design={design}/>
      <RemoveButton design={design}/>
      if not visit.game.is_unveiled {
        <small>"Unveil it to copy it to the studio."</small>
      }
    </LinkButton>
  </div>
}
