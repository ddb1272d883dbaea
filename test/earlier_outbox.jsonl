{"id":"0664888812ac98cfa66dc394c48658ab-2","row":2,"phone":"+12025550101","send_at":"2035-03-01T14:00:00.000Z","send_before":"2035-03-01T15:00:00.000Z","character_set":"GSM-7","shortened":false,"segments":["Dear Ann Lee, we have made an adjustment of -$50.00 to your current account."],"cost":0.007500}
{"id":"0664888812ac98cfa66dc394c48658ab-3","row":3,"phone":"+12025550102","send_at":"2035-03-01T14:00:00.000Z","send_before":"2035-03-01T15:00:00.000Z","character_set":"UCS-2","forced_by":"ë","shortened":true,"segments":["Dear Zoë Marsh, account adjusted by $50.00."],"cost":0.007500}
