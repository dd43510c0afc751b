# farmlog

Packs a render farm's logs, and unpacks them byte for byte.

    farmlog simulate -o night.log
    farmlog pack night.log -o night.flog
    farmlog unpack night.flog -o restored.log
    farmlog report night.flog
