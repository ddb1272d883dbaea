{
  "currency": "USD",
  "max_segments": 4,
  "segments_per_hour": 5000,
  "character_sets": [
    {
      "name": "GSM-7",
      "single_segment_units": 160,
      "multipart_segment_units": 153,
      "price_per_segment": 0.0075,
      "tables": [
        {
          "units": 1,
          "characters": "@£$¥èéùìòÇ\nØø\rÅåΔ_ΦΓΛΩΠΨΣΘΞÆæßÉ !\"#¤%&'()*+,-./0123456789:;<=>?¡ABCDEFGHIJKLMNOPQRSTUVWXYZÄÖÑÜ§¿abcdefghijklmnopqrstuvwxyzäöñüà"
        },
        { "units": 2, "characters": "\f^{}\\[~]|€" }
      ]
    },
    {
      "name": "UCS-2",
      "single_segment_units": 70,
      "multipart_segment_units": 67,
      "price_per_segment": 0.0075,
      "tables": [
        { "units": 1, "ranges": [{ "from": 0, "through": 65535 }] },
        { "units": 2, "ranges": [{ "from": 65536, "through": 1114111 }] }
      ]
    }
  ]
}
