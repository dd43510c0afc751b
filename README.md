# farmlog

Packs a render farm's logs, and unpacks them byte for byte.

    farmlog pack night.log -o night.flog
    farmlog unpack night.flog -o restored.log
