.timecode {
  position: absolute;
  right: 1.4cqw;
  bottom: 1.6cqw;
  padding: 0 0.8cqw;
  border-radius: 0.6cqw;
  font-size: 1.7cqw;
  font-variant-numeric: tabular-nums;
  color: #ffffffd9;
  background: #0006;
}

.progress { position: absolute; bottom: 0; left: 0; height: 0.85cqw; background: #ffffffa6; }
.blank { padding: 1cqw; font-size: 2.3cqw; text-align: center; color: #99a1b3; }

.rival { position: absolute; inset: 0; box-shadow: inset 0 0 0 0.45cqw var(--alarm); }

.rival span {
  position: absolute;
  top: 0;
  right: 0;
  padding: 0.3cqw 1.2cqw;
  border-bottom-left-radius: 1cqw;
  font-size: 1.8cqw;
  font-weight: 700;
  color: black;
  background: var(--alarm);
}
