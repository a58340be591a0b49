// Small pieces that several panels share.
import icons { Icon }
import ../desk
import ../focus
import ../rules/verdicts { Status, Verdict }
import ./reasons
import ./wording

pub view StatusBadge(status: Status) {
  <span class="badge status-badge" data-status={status}>{status.label}</span>
}

pub view CurbCard(verdict: Verdict) {
  <li>
    <button class="plain" on.click={focus.go_to(verdict.curb)}>
      <span class="marker" data-status={verdict.status}><Icon name={icons.house}/></span>
      <strong>{wording.curb(desk.town, verdict.curb)}</strong>
      <StatusBadge status={verdict.status}/>
      <span class="detail">{reasons.reason_for(verdict)}</span>
    </button>
  </li>
}
