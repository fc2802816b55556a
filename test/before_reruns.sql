-- Rows that the program wrote before runs could be rerun. Bo approved the gate of both runs of
-- "Safe mode". Then run 1's check gave up, and Ann aborted run 2.
insert into host (name, is_drained, behavior) values
  ('web-1', 'false', '{"delay_ms":0,"faults":[{"action":"check_health","times":0}]}'),
  ('web-2', 'false', '{"delay_ms":2000,"faults":[]}');
insert into runbook (title, saved_by, plan) values
  ('Safe mode', 'ann', '{"steps":[{"name":"drain","host":"web","action":{"type":"drain"},"compensation":{"type":"undrain"},"needs":[],"is_gated":false,"max_attempts":3},{"name":"flip","host":"web","action":{"type":"set","setting":"mode","value":"safe"},"compensation":{"type":"unset","setting":"mode"},"needs":["drain"],"is_gated":true,"max_attempts":3},{"name":"check","host":"web","action":{"type":"check_health"},"needs":["flip"],"is_gated":false,"max_attempts":3}],"prerequisites":[[],[0],[1]]}');
insert into run (runbook_id, started_by, hosts, status, state) values
  ('1', 'ann', '{"web":"web-1"}', 'rolled_back', '{"plan":{"steps":[{"name":"drain","host":"web","action":{"type":"drain"},"compensation":{"type":"undrain"},"needs":[],"is_gated":false,"max_attempts":3},{"name":"flip","host":"web","action":{"type":"set","setting":"mode","value":"safe"},"compensation":{"type":"unset","setting":"mode"},"needs":["drain"],"is_gated":true,"max_attempts":3},{"name":"check","host":"web","action":{"type":"check_health"},"needs":["flip"],"is_gated":false,"max_attempts":3}],"prerequisites":[[],[0],[1]]},"starter":"ann","progress":[{"action":{"stage":"succeeded","attempts":1},"compensation":{"stage":"succeeded","attempts":1}},{"approver":"bo","action":{"stage":"succeeded","attempts":1},"compensation":{"stage":"succeeded","attempts":1}},{"action":{"stage":"gave_up","attempts":3},"compensation":{"stage":"idle","attempts":0}}],"completed":[0,1],"deadlines":[]}'),
  ('1', 'ann', '{"web":"web-2"}', 'rolled_back', '{"plan":{"steps":[{"name":"drain","host":"web","action":{"type":"drain"},"compensation":{"type":"undrain"},"needs":[],"is_gated":false,"max_attempts":3},{"name":"flip","host":"web","action":{"type":"set","setting":"mode","value":"safe"},"compensation":{"type":"unset","setting":"mode"},"needs":["drain"],"is_gated":true,"max_attempts":3},{"name":"check","host":"web","action":{"type":"check_health"},"needs":["flip"],"is_gated":false,"max_attempts":3}],"prerequisites":[[],[0],[1]]},"starter":"ann","progress":[{"action":{"stage":"succeeded","attempts":1},"compensation":{"stage":"succeeded","attempts":1}},{"approver":"bo","action":{"stage":"idle","attempts":0},"compensation":{"stage":"idle","attempts":0}},{"action":{"stage":"idle","attempts":0},"compensation":{"stage":"idle","attempts":0}}],"completed":[0],"stop":"aborted","deadlines":[]}');
insert into run_event (run_id, at, kind, engineer, step, host, action, attempt, reason) values
  ('1', '2027-01-07 14:25:51.495767+00', 'run_started', 'ann', null, null, null, null, null),
  ('1', '2027-01-07 14:25:51.50434+00', 'action_began', null, 'drain', 'web-1', 'drain', '1', null),
  ('1', '2027-01-07 14:25:51.509298+00', 'action_succeeded', null, 'drain', 'web-1', 'drain', '1', null),
  ('1', '2027-01-07 14:25:51.708654+00', 'approved', 'bo', 'flip', null, null, null, null),
  ('1', '2027-01-07 14:25:51.713568+00', 'action_began', null, 'flip', 'web-1', 'set', '1', null),
  ('1', '2027-01-07 14:25:51.716746+00', 'action_succeeded', null, 'flip', 'web-1', 'set', '1', null),
  ('1', '2027-01-07 14:25:51.72054+00', 'action_began', null, 'check', 'web-1', 'check_health', '1', null),
  ('1', '2027-01-07 14:25:51.7239+00', 'action_failed', null, 'check', 'web-1', 'check_health', '1', null),
  ('1', '2027-01-07 14:25:52.844942+00', 'action_began', null, 'check', 'web-1', 'check_health', '2', null),
  ('1', '2027-01-07 14:25:52.851668+00', 'action_failed', null, 'check', 'web-1', 'check_health', '2', null),
  ('1', '2027-01-07 14:25:55.345353+00', 'action_began', null, 'check', 'web-1', 'check_health', '3', null),
  ('1', '2027-01-07 14:25:55.350635+00', 'action_failed', null, 'check', 'web-1', 'check_health', '3', null),
  ('1', '2027-01-07 14:25:55.350635+00', 'gave_up', null, 'check', 'web-1', 'check_health', '3', null),
  ('1', '2027-01-07 14:25:55.35454+00', 'compensation_began', null, 'flip', 'web-1', 'unset', '1', null),
  ('1', '2027-01-07 14:25:55.357297+00', 'compensation_succeeded', null, 'flip', 'web-1', 'unset', '1', null),
  ('1', '2027-01-07 14:25:55.359517+00', 'compensation_began', null, 'drain', 'web-1', 'undrain', '1', null),
  ('1', '2027-01-07 14:25:55.361774+00', 'compensation_succeeded', null, 'drain', 'web-1', 'undrain', '1', null),
  ('1', '2027-01-07 14:25:55.361818+00', 'run_rolled_back', null, null, null, null, null, null),
  ('2', '2027-01-07 14:25:55.391088+00', 'run_started', 'ann', null, null, null, null, null),
  ('2', '2027-01-07 14:25:55.393998+00', 'action_began', null, 'drain', 'web-2', 'drain', '1', null),
  ('2', '2027-01-07 14:25:55.899528+00', 'approved', 'bo', 'flip', null, null, null, null),
  ('2', '2027-01-07 14:25:55.902417+00', 'aborted', 'ann', null, null, null, null, 'Wrong host'),
  ('2', '2027-01-07 14:25:57.84441+00', 'action_succeeded', null, 'drain', 'web-2', 'drain', '1', null),
  ('2', '2027-01-07 14:25:57.849652+00', 'compensation_began', null, 'drain', 'web-2', 'undrain', '1', null),
  ('2', '2027-01-07 14:26:00.344984+00', 'compensation_succeeded', null, 'drain', 'web-2', 'undrain', '1', null),
  ('2', '2027-01-07 14:26:00.345045+00', 'run_rolled_back', null, null, null, null, null, null);
