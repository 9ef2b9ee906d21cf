// The small marks that stand for a role or a trouble, wherever it's shown.
import icons { Icon }
import ../rules/work { Role }
import ../state/review { Trouble }

pub view RoleIcon(role: Role) {
  match role {
    :creator => <Icon name={icons.camera}/>
    :group => <Icon name={icons.building_2}/>
    :title => <Icon name={icons.book_open}/>
    :partner => <Icon name={icons.handshake}/>
  }
}

pub view TroubleIcon(trouble: Trouble) {
  match trouble {
    :clash => <Icon name={icons.zap}/>
    :overreach => <Icon name={icons.triangle_alert}/>
  }
}
