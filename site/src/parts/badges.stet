// The small marks that stand for a role, a trouble or a verdict, wherever it's shown.
import icons { Icon }
import ../rules/clearance { Verdict }
import ../rules/problems { Trouble }
import ../rules/work { Role }

pub view RoleIcon(role: Role) {
  match role {
    :creator => <Icon name={icons.lightbulb}/>
    :group => <Icon name={icons.building_2}/>
    :title => <Icon name={icons.book_open}/>
    :partner => <Icon name={icons.handshake}/>
  }
}

pub view TroubleIcon(trouble: Trouble) {
  match trouble {
    :clash => <Icon name={icons.zap}/>
    :overreach => <Icon name={icons.triangle_alert}/>
  }
}

pub view VerdictIcon(verdict: Verdict) {
  match verdict {
    :yes => <Icon name={icons.check}/>
    :in_part => <Icon name={icons.contrast}/>
    :disputed => <Icon name={icons.zap}/>
    :no => <Icon name={icons.x}/>
  }
}
