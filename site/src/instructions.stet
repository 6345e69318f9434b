// What the invented manuals tell their readers to do.
import ./phrasebook { Instruction }

// The last release had these too.
pub const established: List<Instruction> = [
  Instruction {
    kind: :bolts,
    manuals: [:installation, :maintenance],
    numbers: ["12", "18", "25", "28", "32", "45"],
    words: [
      "$when$partを$nN·mで締め付けてください。",
      "Tighten $part to $n N·m$when.",
      "Ziehen Sie $part$when mit $n N·m an.",
      "Serrez $part à $n N·m$when.",
      "Apriete $part a $n N·m$when.",
      "Serrare $part a $n N·m$when.",
    ],
  },
  Instruction {
    kind: :bolts,
    manuals: [:installation, :maintenance, :troubleshooting],
    words: [
      "$when六角レンチで$partを緩めてください。",
      "Loosen $part with a hex wrench$when.",
      "Lösen Sie $part$when mit einem Sechskantschlüssel.",
      "Desserrez $part avec une clé six pans$when.",
      "Afloje $part con una llave hexagonal$when.",
      "Allentare $part con una chiave esagonale$when.",
    ],
  },
  Instruction {
    kind: :cable,
    manuals: [:installation, :troubleshooting, :vision],
    words: [
      "$when$partを背面パネルに接続してください。",
      "Connect $part to the rear panel$when.",
      "Schließen Sie $part$when an der Rückwand an.",
      "Branchez $part sur le panneau arrière$when.",
      "Conecte $part al panel trasero$when.",
      "Collegare $part al pannello posteriore$when.",
    ],
  },
  Instruction {
    kind: :cable,
    manuals: [:safety, :installation, :vision],
    numbers: ["50", "80", "100", "150"],
    words: [
      "$partは可動部から$nmm以上離してください。",
      "Keep $part at least $n mm from moving parts.",
      "Halten Sie $part mindestens $n mm von beweglichen Teilen fern.",
      "Gardez $part à au moins $n mm des pièces mobiles.",
      "Mantenga $part al menos a $n mm de las piezas móviles.",
      "Tenere $part ad almeno $n mm dalle parti mobili.",
    ],
  },
  Instruction {
    kind: :cable,
    manuals: [:safety, :maintenance, :troubleshooting],
    words: [
      "$when$partに損傷がないか点検してください。",
      "Inspect $part for damage$when.",
      "Prüfen Sie $part$when auf Schäden.",
      "Recherchez tout dommage sur $part$when.",
      "Revise $part en busca de daños$when.",
      "Ispezionare $part per rilevare danni$when.",
    ],
  },
  Instruction {
    kind: :drive,
    manuals: [:maintenance],
    numbers: ["5000", "8000", "12000", "15000"],
    words: [
      "$n時間ごとに$partを交換してください。",
      "Replace $part every $n hours.",
      "Ersetzen Sie $part alle $n Stunden.",
      "Remplacez $part toutes les $n heures.",
      "Sustituya $part cada $n horas.",
      "Sostituire $part ogni $n ore.",
    ],
  },
  Instruction {
    kind: :drive,
    manuals: [:safety, :maintenance, :troubleshooting],
    numbers: ["10", "15", "20", "30"],
    words: [
      "触れる前に$partを$n分間冷ましてください。",
      "Let $part cool for $n minutes before touching it.",
      "Lassen Sie $part vor dem Berühren $n Minuten abkühlen.",
      "Laissez refroidir $part $n minutes avant tout contact.",
      "Deje enfriar $part $n minutos antes de cualquier contacto.",
      "Lasciare raffreddare $part per $n minuti prima di ogni contatto.",
    ],
  },
  Instruction {
    kind: :drive,
    manuals: [:operation, :maintenance, :troubleshooting],
    words: [
      "$when$partの異音を確認してください。",
      "Check $part for unusual noise$when.",
      "Prüfen Sie $part$when auf ungewöhnliche Geräusche.",
      "Vérifiez que $part n’émet aucun bruit anormal$when.",
      "Compruebe si $part hace ruidos extraños$when.",
      "Verificare che $part non emetta rumori anomali$when.",
    ],
  },
  Instruction {
    kind: :safeguard,
    manuals: [:safety, :installation, :operation],
    words: [
      "$when$partの動作を試験してください。",
      "Test $part$when.",
      "Testen Sie $part$when.",
      "Testez $part$when.",
      "Pruebe $part$when.",
      "Provare $part$when.",
    ],
  },
  Instruction {
    kind: :safeguard,
    manuals: [:safety, :operation],
    words: [
      "自動運転中は$partを無効にしないでください。",
      "Never bypass $part in automatic mode.",
      "Überbrücken Sie $part nie im Automatikbetrieb.",
      "Ne neutralisez jamais $part en mode automatique.",
      "No anule nunca $part en modo automático.",
      "Non escludere mai $part in modalità automatica.",
    ],
  },
  Instruction {
    kind: :safeguard,
    manuals: [:safety, :installation],
    numbers: ["1.2", "1.5", "1.8", "2.5"],
    words: [
      "$partはアームから$nm離して取り付けてください。",
      "Mount $part $n m away from the arm.",
      "Montieren Sie $part $n m vom Arm entfernt.",
      "Montez $part à $n m du bras.",
      "Monte $part a $n m del brazo.",
      "Montare $part a $n m dal braccio.",
    ],
  },
  Instruction {
    kind: :safeguard,
    manuals: [:operation, :troubleshooting],
    numbers: ["104", "108", "210", "215"],
    words: [
      "アラーム$nが出たら$partをリセットしてください。",
      "If alarm $n appears, reset $part.",
      "Setzen Sie $part bei Alarm $n zurück.",
      "En cas d’alarme $n, réarmez $part.",
      "Si aparece la alarma $n, rearme $part.",
      "In caso di allarme $n, ripristinare $part.",
    ],
  },
  Instruction {
    kind: :unit,
    manuals: [:safety, :operation, :maintenance, :vision],
    words: [
      "$when主電源スイッチで$partを切ってください。",
      "Turn off $part at the main switch$when.",
      "Schalten Sie $part$when am Hauptschalter aus.",
      "Éteignez $part à l’interrupteur principal$when.",
      "Apague $part con el interruptor principal$when.",
      "Spegnere $part dall’interruttore generale$when.",
    ],
  },
  Instruction {
    kind: :unit,
    manuals: [:safety, :installation, :operation],
    numbers: ["35", "40", "45"],
    words: [
      "$partは$n℃以下で使用してください。",
      "Use $part only at $n °C or below.",
      "Betreiben Sie $part nur bis $n °C.",
      "N’utilisez $part que jusqu’à $n °C.",
      "Utilice $part solo hasta $n °C.",
      "Usare $part solo fino a $n °C.",
    ],
  },
  Instruction {
    kind: :unit,
    manuals: [:operation, :troubleshooting, :vision],
    numbers: ["10", "20", "30", "60"],
    words: [
      "$n秒待ってから$partを再起動してください。",
      "Wait $n seconds, then restart $part.",
      "Warten Sie $n Sekunden und starten Sie $part neu.",
      "Attendez $n secondes, puis redémarrez $part.",
      "Espere $n segundos y reinicie $part.",
      "Attendere $n secondi, quindi riavviare $part.",
    ],
  },
  Instruction {
    kind: :tool,
    manuals: [:safety, :operation],
    numbers: ["2.5", "3", "3.5", "5"],
    words: [
      "$partに$nkgを超える荷重をかけないでください。",
      "Do not load $part with more than $n kg.",
      "Belasten Sie $part mit höchstens $n kg.",
      "Ne chargez pas $part à plus de $n kg.",
      "No cargue $part con más de $n kg.",
      "Non caricare $part oltre $n kg.",
    ],
  },
  Instruction {
    kind: :tool,
    manuals: [:operation, :maintenance, :troubleshooting],
    words: [
      "$when乾いた布で$partを拭いてください。",
      "Wipe $part with a dry cloth$when.",
      "Wischen Sie $part$when mit einem trockenen Tuch ab.",
      "Essuyez $part avec un chiffon sec$when.",
      "Limpie $part con un paño seco$when.",
      "Pulire $part con un panno asciutto$when.",
    ],
  },
]

// These are about features that are new in this release.
pub const introduced: List<Instruction> = [
  Instruction {
    kind: :optics,
    manuals: [:installation, :operation, :troubleshooting, :vision],
    words: [
      "$whenドットボードで$partを校正してください。",
      "Calibrate $part with the dot board$when.",
      "Kalibrieren Sie $part$when mit der Punkttafel.",
      "Étalonnez $part avec la mire à points$when.",
      "Calibre $part con la placa de puntos$when.",
      "Calibrare $part con la griglia a punti$when.",
    ],
  },
  Instruction {
    kind: :optics,
    manuals: [:installation, :vision],
    words: [
      "$partを直射日光に向けないでください。",
      "Do not point $part at direct sunlight.",
      "Richten Sie $part nicht direkt in die Sonne.",
      "Ne dirigez pas $part vers le soleil.",
      "No apunte $part directamente al sol.",
      "Non puntare $part verso il sole.",
    ],
  },
  Instruction {
    kind: :optics,
    manuals: [:operation, :vision],
    numbers: ["200", "300", "350"],
    words: [
      "$when$partをワークの$nmm上に配置してください。",
      "Position $part $n mm above the workpiece$when.",
      "Positionieren Sie $part$when $n mm über dem Werkstück.",
      "Placez $part à $n mm au-dessus de la pièce$when.",
      "Coloque $part a $n mm sobre la pieza$when.",
      "Posizionare $part $n mm sopra il pezzo$when.",
    ],
  },
  Instruction {
    kind: :optics,
    manuals: [:maintenance, :troubleshooting, :vision],
    words: [
      "画像がぼやける場合は$partを清掃してください。",
      "If the image is blurred, clean $part.",
      "Reinigen Sie $part, wenn das Bild unscharf ist.",
      "Si l’image est floue, nettoyez $part.",
      "Si la imagen está borrosa, limpie $part.",
      "Se l’immagine è sfocata, pulire $part.",
    ],
  },
  Instruction {
    kind: :tool,
    manuals: [:operation, :vision],
    words: [
      "$when設定アプリに$partを登録してください。",
      "Register $part in the setup app$when.",
      "Registrieren Sie $part$when in der Setup-App.",
      "Enregistrez $part dans l’application$when.",
      "Registre $part en la aplicación$when.",
      "Registrare $part nell’app$when.",
    ],
  },
  Instruction {
    kind: :tool,
    manuals: [:safety, :operation],
    numbers: ["150", "200", "250"],
    words: [
      "人の近くでは$partを$nmm/s以下で動かしてください。",
      "Near people, move $part no faster than $n mm/s.",
      "Bewegen Sie $part in der Nähe von Personen mit höchstens $n mm/s.",
      "Près de personnes, déplacez $part à $n mm/s au plus.",
      "Cerca de personas, mueva $part a $n mm/s como máximo.",
      "Vicino alle persone, muovere $part a non più di $n mm/s.",
    ],
  },
  Instruction {
    kind: :unit,
    manuals: [:safety, :installation],
    words: [
      "$partを公衆ネットワークにつながないでください。",
      "Never connect $part to a public network.",
      "Verbinden Sie $part nie mit einem öffentlichen Netz.",
      "Ne connectez jamais $part à un réseau public.",
      "No conecte nunca $part a una red pública.",
      "Non collegare mai $part a una rete pubblica.",
    ],
  },
  Instruction {
    kind: :drive,
    manuals: [:maintenance, :troubleshooting],
    words: [
      "$when摩耗予測画面で$partを診断してください。",
      "Diagnose $part on the wear forecast screen$when.",
      "Diagnostizieren Sie $part$when in der Verschleißprognose.",
      "Diagnostiquez $part sur l’écran d’usure$when.",
      "Diagnostique $part en la pantalla de desgaste$when.",
      "Esaminare $part nella schermata di usura$when.",
    ],
  },
  Instruction {
    kind: :safeguard,
    manuals: [:safety, :maintenance, :troubleshooting],
    words: [
      "$when個人用の南京錠で$partを施錠してください。",
      "Lock out $part with your own padlock$when.",
      "Sichern Sie $part$when mit Ihrem eigenen Schloss.",
      "Consignez $part avec votre cadenas$when.",
      "Bloquee $part con su propio candado$when.",
      "Bloccare $part con il proprio lucchetto$when.",
    ],
  },
]
