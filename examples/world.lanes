# A made-up resolver with a dozen sites. All numbers are queries per second.

#    name  limit
site sea   60000
site sjc   90000
site ord  110000
site iad  115000
site gru   40000
site lhr   90000
site ams   95000
site fra  110000
site jnb   35000
site bom   65000
site sin  110000
site nrt  105000

#      name      demand  lane, with the first choice first
region us-west    46000  sjc sea ord nrt
region us-mid     31000  ord iad sjc sea
region us-east    58000  iad ord sjc lhr
region canada     17000  sea ord iad
region mexico     14000  sjc ord iad gru
region brazil     27000  gru iad
region uk         38000  lhr ams iad fra
region france     26000  ams lhr fra iad
region nordics    15000  ams fra lhr
region germany    44000  fra ams lhr iad
region east-eu    24000  fra ams lhr bom
region africa     16000  jnb lhr fra gru
region gulf       13000  bom fra jnb sin
region india      41000  bom sin fra jnb
region se-asia    45000  sin bom nrt sjc
region japan      42000  nrt sin sea sjc
region korea      18000  nrt sea sin sjc
region oceania    15000  sin sjc nrt sea
