import icons { Icon }
import ../rules/status { Status }

// Color alone doesn't tell statuses apart, so each has an icon and a word.
pub view StatusBadge(status: Status) {
  <span class="status-badge" data-status={status.name}>
    match status {
      :unchecked => <Icon name={icons.circle_dashed}/>
      :in_place => <Icon name={icons.check}/>
      :bare => <Icon name={icons.circle_off}/>
      :moved => <Icon name={icons.arrow_left_right}/>
      :confirmed => <Icon name={icons.check_check}/>
      :undecided => <Icon name={icons.split}/>
      :recheck => <Icon name={icons.triangle_alert}/>
    }
    {status.label}
  </span>
}
