{"at":"2027-01-05T08:00:00Z","by":"Ann","event":"override","device":"GD-101","until":"2027-01-05T19:00:00Z","role":"operator","reason":"replace sensor head"}
{"at":"2027-01-05T09:00:00Z","by":"Ann","event":"override","device":"FD-301","until":"2027-01-05T13:00:00Z","role":"operator","reason":"clean optics"}
{"at":"2027-01-05T17:30:00Z","by":"Ann","event":"remove","device":"GD-101"}
{"at":"2027-01-05T18:00:00Z","by":"Ann","event":"handover","to":"Ben","acknowledged":["FD-301"]}
{"at":"2027-01-05T21:00:00Z","by":"Ben","event":"override","device":"GD-101","until":"2027-01-06T12:00:00Z","role":"operator","reason":"new head drifts"}
{"at":"2027-01-05T21:10:00Z","by":"Sigrid","event":"override","device":"GD-101","until":"2027-01-06T05:00:00Z","role":"supervisor","reason":"new head drifts"}
{"at":"2027-01-06T02:00:00Z","by":"Ben","event":"fault","device":"FD-302","reason":"no signal"}
{"at":"2027-01-06T04:30:00Z","by":"Sigrid","event":"extend","device":"GD-101","until":"2027-01-06T18:00:00Z","role":"supervisor"}
{"at":"2027-01-06T04:40:00Z","by":"Ben","event":"override","device":"GD-102","until":"2027-01-06T09:00:00Z","role":"operator","reason":"calibration"}
{"at":"2027-01-06T04:50:00Z","by":"Pat","event":"patrol","group":"wellhead-gas","until":"2027-01-06T10:00:00Z"}
{"at":"2027-01-06T04:55:00Z","by":"Ben","event":"override","device":"GD-102","until":"2027-01-06T09:00:00Z","role":"operator","reason":"calibration"}
{"at":"2027-01-06T05:45:00Z","by":"Pat","event":"round","group":"wellhead-gas"}
{"at":"2027-01-06T06:00:00Z","by":"Ben","event":"handover","to":"Ann","acknowledged":["GD-101","GD-102"]}
