// Small pieces that several panels share.
import ../rules/verdicts { Status }

pub view StatusBadge(status: Status) {
  <span class="badge status-badge" data-status={status}>{status.label}</span>
}
