-- Rows that the program wrote before runs could be stopped. Run 1 of "Safe mode" waits at its gate,
-- and run 2 was rolled back after its check gave up.
insert into host (name, is_drained, behavior) values
  ('web-1', 'true', '{"delay_ms":0,"faults":[]}'),
  ('web-2', 'false', '{"delay_ms":0,"faults":[{"action":"check_health"}]}');
insert into runbook (title, saved_by, plan) values
  ('Safe mode', 'ann', '{"steps":[{"name":"drain","host":"web","action":{"type":"drain"},"compensation":{"type":"undrain"},"needs":[],"is_gated":false,"max_attempts":3},{"name":"flip","host":"web","action":{"type":"set","setting":"mode","value":"safe"},"compensation":{"type":"unset","setting":"mode"},"needs":["drain"],"is_gated":true,"max_attempts":3},{"name":"check","host":"web","action":{"type":"check_health"},"needs":["flip"],"is_gated":false,"max_attempts":3}],"prerequisites":[[],[0],[1]]}');
insert into run (runbook_id, started_by, hosts, status, state) values
  ('1', 'ann', '{"web":"web-1"}', 'awaiting_approval', '{"plan":{"steps":[{"name":"drain","host":"web","action":{"type":"drain"},"compensation":{"type":"undrain"},"needs":[],"is_gated":false,"max_attempts":3},{"name":"flip","host":"web","action":{"type":"set","setting":"mode","value":"safe"},"compensation":{"type":"unset","setting":"mode"},"needs":["drain"],"is_gated":true,"max_attempts":3},{"name":"check","host":"web","action":{"type":"check_health"},"needs":["flip"],"is_gated":false,"max_attempts":3}],"prerequisites":[[],[0],[1]]},"starter":"ann","progress":[{"action":{"stage":"succeeded","attempts":1},"compensation":{"stage":"idle","attempts":0}},{"action":{"stage":"idle","attempts":0},"compensation":{"stage":"idle","attempts":0}},{"action":{"stage":"idle","attempts":0},"compensation":{"stage":"idle","attempts":0}}],"completed":[0]}'),
  ('1', 'ann', '{"web":"web-2"}', 'rolled_back', '{"plan":{"steps":[{"name":"drain","host":"web","action":{"type":"drain"},"compensation":{"type":"undrain"},"needs":[],"is_gated":false,"max_attempts":3},{"name":"flip","host":"web","action":{"type":"set","setting":"mode","value":"safe"},"compensation":{"type":"unset","setting":"mode"},"needs":["drain"],"is_gated":true,"max_attempts":3},{"name":"check","host":"web","action":{"type":"check_health"},"needs":["flip"],"is_gated":false,"max_attempts":3}],"prerequisites":[[],[0],[1]]},"starter":"ann","progress":[{"action":{"stage":"succeeded","attempts":1},"compensation":{"stage":"succeeded","attempts":1}},{"approver":"root","action":{"stage":"succeeded","attempts":1},"compensation":{"stage":"succeeded","attempts":1}},{"action":{"stage":"gave_up","attempts":3},"compensation":{"stage":"idle","attempts":0}}],"completed":[0,1]}');
insert into run_event (run_id, at, kind, engineer, step, host, action, attempt) values
  ('1', '2027-01-07 13:44:44.292764+00', 'run_started', 'ann', null, null, null, null),
  ('1', '2027-01-07 13:44:44.319586+00', 'action_began', null, 'drain', 'web-1', 'drain', '1'),
  ('1', '2027-01-07 13:44:44.345395+00', 'action_succeeded', null, 'drain', 'web-1', 'drain', '1'),
  ('2', '2027-01-07 13:44:45.311456+00', 'run_started', 'ann', null, null, null, null),
  ('2', '2027-01-07 13:44:45.317631+00', 'action_began', null, 'drain', 'web-2', 'drain', '1'),
  ('2', '2027-01-07 13:44:45.328411+00', 'action_succeeded', null, 'drain', 'web-2', 'drain', '1'),
  ('2', '2027-01-07 13:44:46.319117+00', 'approved', 'root', 'flip', null, null, null),
  ('2', '2027-01-07 13:44:46.333208+00', 'action_began', null, 'flip', 'web-2', 'set', '1'),
  ('2', '2027-01-07 13:44:46.34359+00', 'action_succeeded', null, 'flip', 'web-2', 'set', '1'),
  ('2', '2027-01-07 13:44:46.354142+00', 'action_began', null, 'check', 'web-2', 'check_health', '1'),
  ('2', '2027-01-07 13:44:46.362154+00', 'action_failed', null, 'check', 'web-2', 'check_health', '1'),
  ('2', '2027-01-07 13:44:47.488979+00', 'action_began', null, 'check', 'web-2', 'check_health', '2'),
  ('2', '2027-01-07 13:44:47.502027+00', 'action_failed', null, 'check', 'web-2', 'check_health', '2'),
  ('2', '2027-01-07 13:44:49.995018+00', 'action_began', null, 'check', 'web-2', 'check_health', '3'),
  ('2', '2027-01-07 13:44:50.008841+00', 'action_failed', null, 'check', 'web-2', 'check_health', '3'),
  ('2', '2027-01-07 13:44:50.008841+00', 'gave_up', null, 'check', 'web-2', 'check_health', '3'),
  ('2', '2027-01-07 13:44:50.023302+00', 'compensation_began', null, 'flip', 'web-2', 'unset', '1'),
  ('2', '2027-01-07 13:44:50.031879+00', 'compensation_succeeded', null, 'flip', 'web-2', 'unset', '1'),
  ('2', '2027-01-07 13:44:50.044124+00', 'compensation_began', null, 'drain', 'web-2', 'undrain', '1'),
  ('2', '2027-01-07 13:44:50.050143+00', 'compensation_succeeded', null, 'drain', 'web-2', 'undrain', '1'),
  ('2', '2027-01-07 13:44:50.050202+00', 'run_rolled_back', null, null, null, null, null);
